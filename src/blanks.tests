import calls { Edit }
import test_tabs { BrowserTab, css }
import server/scenarios { anonymous, kill, start, wait }
import ../share/terms { Prediction, blanks_changed }
import ./account { joined, signed_in }
import ./main { play }
import ./races { race }
import ./review { Review, blank_review }
import ./rows { Wording }
import ./votes
import ./board
import ./set_aside
import ./beginnings

with scenarios

const ann = 0
const bo = 1
const cy = 2

// One member's votes, with a text for each cause and a character for each inspection.
fn votes_of(review: Review, member: Int) -> List<Text> {
  shown = review.members[member].send(Server.matrix.get(review.id))
  List.filled_by(shown.causes.size, row => {
    shown.inspections.map(it => it.cells[row].my_vote?.sign else ".").join("")
  })
}

fn votes_owed(review: Review) -> List<Int> {
  review.chair().send(Server.board.seats(review.id)).seats.map(it => it.votes_owed)
}

fn explain(review: Review, member: Int, cause: Int, inspection: Int, vote: Prediction) {
  reason: Edit<rows.Note> = Edit.of("", "Blueing needs 300 C")
  _ = review.members[member].send(
    Server.votes.explain(review.id, cause, inspection, Seen.of(vote), reason)
  )
}

test "a press casts first votes at its own time, and leaves a vote that's there as it was" {
  play(() => {
    review = blank_review()
    review.vote(1, 1, ".+.")
    explain(review, bo, 1, 1, :positive)
    (earlier, recorded) = (review.ballots(1, 1)[bo], review.record().size)
    expect earlier.reason == "Blueing needs 300 C" and votes_owed(review) == [12, 11, 12]

    wait(1h)
    pressed_at = Clock.now()
    review.vote_neither(bo, review.blanks(:inspection, 1, [2, 3, 4]))
    answered_at = Clock.now()
    if each(false, true) {
      kill()
      start([])
    }

    expect votes_of(review, bo) == ["+..", "○..", "○..", "○.."]
    expect review.ballots(1, 1)[bo] == earlier
    for cause in 2..=4 {
      cast = review.ballots(cause, 1)[bo]
      expect cast.reason == "" and cast.cast_at is some(at) and pressed_at <= at <= answered_at
    }

    expect votes_owed(review) == [12, 8, 12] and review.record().size == recorded
    explain(review, bo, 2, 1, :neither)
    expect review.ballots(2, 1)[bo].reason == "Blueing needs 300 C"
  })
}

test "a press for a cause leaves out the inspections that take no vote" {
  play(() => {
    review = blank_review()
    review.list(:inspection, ["Teardown"])
    review.begin(1)
    review.find(2, :inconclusive)
    review.set_aside(3)
    for closed in 1..=3 {
      expect review.vote_neither(bo, review.blanks(:cause, 2, [closed, 4])) fails e
        and e.message == blanks_changed
      expect review.vote_neither(bo, review.blanks(:inspection, closed, [1, 2, 3, 4])) fails e
        and e.kind is :forbidden
    }

    review.vote_neither(bo, review.blanks(:cause, 2, [4]))
    expect votes_of(review, bo) == ["....", "...○", "....", "...."]
    review.chair().send(Server.set_aside.bring_back(review.id, 3))
    review.vote_neither(bo, review.blanks(:cause, 2, [3]))
    expect votes_of(review, bo)[1] == "..○○"
  })
}

type Change = listed | reworded | detailed | removed | voted | taken_back

test "a press casts nothing if its predictions or their wording have changed" {
  play(() => {
    review = blank_review()
    (kind, other) = each((Kind.cause, Kind.inspection), (Kind.inspection, Kind.cause))
    id = review.id
    (cause, inspection) = if kind is :cause { (1, 3) } else { (3, 1) }
    review.vote(cause, inspection, ".+.")
    offer = review.blanks(kind, 1, if kind is :cause { [1, 2] } else { [1, 2, 4] })
    second = review.item(other, 2).wording
    match each(Change.listed, :reworded, :detailed, :removed, :voted, :taken_back) {
      :listed => review.list(other, ["Another"])
      :reworded => review.reword(other, 2, Wording { title: "The opposite" })
      :detailed => review.reword(other, 2, Wording { ..second, detail: "Only when it's hot" })
      :removed => review.remove(other, 2)
      :voted => review.vote(1, 1, ".-.")
      :taken_back =>
        review.members[bo].send(Server.votes.cast(id, review.question(cause, inspection), none))
    }

    earlier = votes_of(review, bo)
    expect review.vote_neither(bo, offer) fails e
      and (e.code, e.message) == ("changed_elsewhere", blanks_changed)
    expect votes_of(review, bo) == earlier
  })
}

test "a press casts nothing if its own cause or inspection has been reworded or removed" {
  play(() => {
    (review, kind) = (blank_review(), each(Kind.cause, Kind.inspection))
    offer = review.blanks(kind, 1, if kind is :cause { [1, 2, 3] } else { [1, 2, 3, 4] })
    review.reword(kind, 1, Wording { title: "The opposite" })
    expect review.vote_neither(bo, offer) fails e and e.message == blanks_changed
    expect votes_owed(review) == [12, 12, 12]

    review.remove(kind, 1)
    expect review.vote_neither(bo, offer) fails e
      and e.message == "{kind.label(1)} isn't on the list."
  })
}

test "a press isn't stopped by other people's votes, or by a change elsewhere in the matrix" {
  play(() => {
    review = blank_review()
    offer = review.blanks(:inspection, 1, [1, 2, 3, 4])
    review.vote(1, 1, "+.-")
    review.vote(2, 2, ".+.")
    review.list(:inspection, ["Teardown"])
    review.vote_neither(bo, offer)
    expect votes_of(review, bo) == ["○...", "○+..", "○...", "○..."]
  })
}

test "nobody presses without a seat, or once the investigation is concluded" {
  play(() => {
    review = blank_review()
    offer = review.blanks(each(Kind.cause, Kind.inspection), 1, [1, 2, 3])
    pressing = Server.blanks.vote_neither(review.id, offer)
    expect joined("mal").send(pressing) fails e and e.kind is :not_found
    expect anonymous().send(pressing) fails e and e.kind is :signed_out
    expect signed_in("admin").send(pressing) fails e and e.kind is :forbidden
    review.conclude()
    expect review.members[bo].send(pressing) fails e
      and e.message == "This investigation has been concluded."
  })
}

test "a press that's sent again after a restart doesn't bring back a vote that was taken back" {
  play(() => {
    review = blank_review()
    for inspection in [2, 3] { review.vote(1, inspection, ".+.") }
    same_call = review.members[bo].with_header("idempotency-key", "first-press")
    pressing = Server.blanks.vote_neither(review.id, review.blanks(:cause, 1, [1]))
    same_call.send(pressing)
    review.members[bo].send(Server.votes.cast(review.id, review.question(1, 1), none))
    kill()
    start([])
    same_call.send(pressing)
    expect votes_of(review, bo)[0] == ".++"
  })
}

type Rival = own_vote | own_press | other_member | beginning

test "a press that races another change casts all of its votes or none" {
  play(() => {
    (review, rival) = (blank_review(), each(Rival.own_vote, :own_press, :other_member, :beginning))
    (id, members) = (review.id, review.members)
    pressing = Server.blanks.vote_neither(id, review.blanks(:cause, 1, [1, 2, 3]))
    crossing = Server.blanks.vote_neither(id, review.blanks(:inspection, 2, [1, 2, 3, 4]))
    voting = Server.votes.cast(id, review.question(1, 2), :positive)
    beginning = Server.beginnings.begin(id, review.preview(2))
    other_call = match rival {
      :own_vote => members[bo].new_call(voting)
      :own_press => members[bo].new_call(crossing)
      :other_member => members[cy].new_call(crossing)
      :beginning => members[ann].new_call(beginning)
    }

    statuses = race([members[bo].new_call(pressing), other_call])
    expect (rival, statuses[0], statuses[1], votes_of(review, bo).join(" ")[..]) is (
      :own_vote,
      200,
      200,
      "○+○ ... ... ...",
    )
      | (:own_vote, 400, 200, ".+. ... ... ...")
      | (:own_press, 200, 400, "○○○ ... ... ...")
      | (:own_press, 400, 200, ".○. .○. .○. .○.")
      | (:other_member, 200, 200, "○○○ ... ... ...")
      | (:beginning, 200, 400, "○○○ ... ... ...")
      | (:beginning, 400, 200, "... ... ... ...")
  })
}

// ## Through the page

// Whose controls are on the screen, and how many votes each offers, as in "C1 3".
fn offers(tab: BrowserTab) -> List<Text> {
  var found = List<Text>()
  for subject in ["C1", "C2", "C3", "C4", "C5", "I1", "I2", "I3"] {
    for text in tab.texts(css("button[aria-label^=Neither][aria-label$=') for {subject}']")) {
      found.push("{subject} {text.replace("Neither on the rest ", "")}")
    }
  }

  found
}

fn press(tab: BrowserTab, subject: Str, votes: Int) {
  tab.click("Neither on the rest ({votes.with_noun("vote", "votes")}) for {subject}")
}

test "a member votes on one cause, and finishes the inspection with one press" with test_tabs {
  play(() => {
    review = blank_review()
    (tab, recorded) = (review.open(bo, "/inspections/1"), review.record().size)
    expect offers(tab) == ["I1 (4 votes)"]
    tab.click("Positive, C1 for I1")
    explain(review, bo, 1, 1, :positive)
    earlier = review.ballots(1, 1)[bo]
    expect offers(tab) == ["I1 (3 votes)"] and votes_owed(review)[bo] == 11

    press(tab, "I1", 3)
    expect tab.is_visible("Cast 3 votes of neither for I1.")
    if each(false, true) {
      kill()
      start([])
      tab.reload()
    }

    expect tab.texts(css(".choice[aria-pressed=true]"))
      == ["+ Positive", "○ Neither", "○ Neither", "○ Neither"]
    expect offers(tab) == []
      and review.ballots(1, 1)[bo] == earlier
      and review.record().size == recorded
    tab.click("Predictions")
    expect tab.is_visible("Cast your 8 votes")
  })
}

test "a member finishes a cause's row, which takes in an inspection that's waiting" with test_tabs {
  play(() => {
    review = blank_review()
    review.link(3, 2)
    tab = review.open(bo, "/predictions")
    tab.click(css("button[aria-label^='C2 for I2']"))
    tab.click("Negative, C2 for I2")
    tab.click("Close")
    expect offers(tab) == ["C1 (3 votes)", "C2 (2 votes)", "C3 (3 votes)", "C4 (3 votes)"]

    press(tab, "C2", 2)
    expect tab.texts(css(".mine"))[3..6] == ["You: neither", "You: negative", "You: neither"]
    expect offers(tab) == ["C1 (3 votes)", "C3 (3 votes)", "C4 (3 votes)"]
    expect tab.is_visible("Cast your 9 votes") and votes_owed(review) == [12, 9, 12]
  })
}

test "the votes of a press count toward agreement" with test_tabs {
  play(() => {
    review = blank_review()
    for row, seats in ["++.", "--.", "+.."] { review.vote(row + 1, 1, seats) }
    press(review.open(bo, "/inspections/1"), "I1", 2)
    tab = review.open(cy, "/inspections/1")
    press(tab, "I1", 4)
    expect tab.texts(css(".poll .badge")) == ["+ Positive", "− Negative", "○ Neither", "○ Neither"]
    expect review.recommended() == "I1" and review.inspection(1).split.pairs == 1
  })
}

test "the votes of a press can be changed and taken back like any other" with test_tabs {
  play(() => {
    review = blank_review()
    review.vote(1, 2, "+..")
    tab = review.open(bo, "/predictions")
    press(tab, "C1", 3)
    expect tab.texts(css(".cell .badge"))[..3] == ["Awaiting votes", "Disputed", "Awaiting votes"]

    tab.click("C1 for I2: 1 positive, 1 neither, 1 not voted")
    tab.click("Positive, C1 for I2")
    tab.click("Close")
    expect tab.texts(css(".cell .badge"))[1] == "+ Positive"
    expect review.last_entry() == "Bo: Changed their vote on C1 for I2 from neither to positive."

    tab.click("C1 for I3: 1 neither, 2 not voted")
    tab.click("Take back my vote")
    tab.click("Close")
    expect offers(tab)[0] == "C1 (1 vote)"
    press(tab, "C1", 1)
    expect votes_of(review, bo)[0] == "○+○"
  })
}

test "a cause that's ruled out is left blank, and offers nothing" with test_tabs {
  play(() => {
    review = blank_review()
    review.vote(1, 1, "+++")
    review.find(1, :negative)
    tab = review.open(bo, "/inspections/2")
    press(tab, "I2", 3)
    expect votes_of(review, bo) == ["+..", ".○.", ".○.", ".○."]
    tab.click("Predictions")
    expect tab.is_visible("Cast your 3 votes")
    expect offers(tab) == ["C2 (1 vote)", "C3 (1 vote)", "C4 (1 vote)"]
    expect review.vote_neither(bo, review.blanks(:cause, 1, [2, 3])) fails e
      and e.message == blanks_changed
  })
}

test "nothing is offered where the member can't vote" with test_tabs {
  play(() => {
    review = blank_review()
    expect offers(signed_in("admin").open_tab("/investigations/{review.id}/predictions")) == []
    review.set_aside(1)
    review.begin(2)
    for number in [1, 2] {
      expect offers(review.open(bo, "/inspections/{number}")) == []
    }

    expect offers(review.open(bo, "/predictions"))[0] == "C1 (1 vote)"
    review.find(2, :inconclusive)
    review.conclude()
    for screen in ["/predictions", "/inspections/3"] {
      expect offers(review.open(bo, screen)) == []
    }
  })
}

test "a member is told why a press cast nothing, and can press again" with test_tabs {
  play(() => {
    review = blank_review()
    tab = review.open(bo, "/inspections/1")
    (change, offered) = each((Change.listed, 5), (Change.reworded, 4), (Change.voted, 3))

    // The change comes while the press is on its way, or else is drawn just before it.
    is_on_its_way = each(true, false)
    if is_on_its_way {
      tab.set_network(:late_request(5s))
      press(tab, "I1", 4)
    }

    match change {
      :listed => review.members[cy].send(Server.listings.add(review.id, :cause, Wording {
        title: "Resonance",
      }))
      :reworded => review.reword(:cause, 2, Wording { title: "Overload" })
      else => review.open(bo, "/inspections/1").click("Positive, C2 for I1")
    }

    earlier = votes_of(review, bo)
    tab.set_network(:ok)
    wait(7s)
    if not is_on_its_way { press(tab, "I1", offered) }
    expect tab.is_visible(blanks_changed) and offers(tab) == ["I1 ({offered} votes)"]
    expect votes_of(review, bo) == earlier

    press(tab, "I1", offered)
    expect votes_of(review, bo) == earlier.map(row => row.replace("...", "○.."))
    expect not tab.is_visible(blanks_changed)
  })
}

test "a member is told even if the change takes the control away" with test_tabs {
  play(() => {
    (review, is_row) = (blank_review(), each(true, false))
    tab = review.open(bo, if is_row { "/predictions" } else { "/inspections/1" })
    tab.set_network(:late_request(5s))
    if is_row {
      press(tab, "C1", 3)
      review.vote(1, 1, "+.+")
      review.find(1, :negative)
    } else {
      press(tab, "I1", 4)
      review.begin(1)
    }

    tab.set_network(:ok)
    wait(7s)
    why: Str = if is_row {
      blanks_changed
    } else {
      "This inspection is under way, so its votes are locked."
    }

    expect tab.is_visible(why) and votes_of(review, bo).all(row => row == "...")
  })
}

test "a new inspection stops one press in the matrix, and a new cause stops none" with test_tabs {
  play(() => {
    review = blank_review()
    tab = review.open(bo, "/predictions")
    review.list(:cause, ["Resonance"])
    wait(15s)
    press(tab, "C5", 3)
    press(tab, "C4", 3)

    review.list(:inspection, ["Teardown"])
    wait(15s)
    press(tab, "C1", 4)
    expect tab.is_visible(blanks_changed) and votes_of(review, bo)[0] == "...."
    expect tab.is_focused("Neither on the rest (4 votes) for C1")
    for cause in ["C1", "C2"] { press(tab, cause, 4) }
    expect votes_of(review, bo) == ["○○○○", "○○○○", "....", "○○○.", "○○○."]
  })
}

test "a press casts its votes once, whatever the network does" with test_tabs {
  play(() => {
    review = blank_review()
    tab = review.open(bo, "/inspections/1")
    tab.set_network(each(:lost_request(1), :lost_reply(1), :repeat(5s)))
    press(tab, "I1", 4)
    wait(45s)
    expect votes_of(review, bo) == ["○..", "○..", "○..", "○.."]
    expect offers(tab) == [] and not tab.is_visible(blanks_changed)
  })
}
