import calls { Edit }
import tasks
import server/scenarios { anonymous, kill, start, wait }
import ../share/terms { Prediction }
import ./account { joined, signed_in }
import ./main { play }
import ./review { Review, convene }
import ./rows { Wording }
import ./votes { Ballot }
import ./board
import ./record
import ./set_aside
import ./beginnings

with scenarios

const ann = 0
const bo = 1
const cy = 2

// C1 to C4 and I1 to I3 are listed, and nobody has voted.
fn blank_review() -> Review {
  review = convene(["Ann", "Bo", "Cy"])
  review.list(:cause, ["Oil loss", "Fatigue", "Misalignment", "Debris"])
  review.list(:inspection, ["Flow test", "Hardness", "Contact pattern"])
  review
}

// One member's votes, with a text for each cause and a character for each inspection.
fn votes_of(review: Review, member: Int) -> List<Text> {
  shown = review.members[member].send(Server.matrix.get(review.id))
  List.filled_by(shown.causes.size, row => {
    shown.inspections.map(it => it.cells[row].my_vote?.sign else ".").join("")
  })
}

fn ballot(review: Review, member: Int, cause: Int, inspection: Int) -> Ballot {
  review.chair().send(Server.votes.ballots(review.id, cause, inspection))[member]
}

fn votes_owed(review: Review) -> List<Int> {
  review.chair().send(Server.board.seats(review.id)).seats.map(it => it.votes_owed)
}

fn entries(review: Review) -> Int { review.chair().send(Server.record.lines(review.id)).size }

fn explain(review: Review, member: Int, cause: Int, inspection: Int, vote: Prediction) {
  reason: Edit<rows.Note> = Edit.of("", "Blueing needs 300 C")
  _ = review.members[member].send(
    Server.votes.explain(review.id, cause, inspection, Seen.of(vote), reason)
  )
}

test "a press casts first votes at its own time, and leaves a vote that's there as it was" {
  play(() => {
    review = blank_review()
    review.vote(1, 1, ".+.")
    explain(review, bo, 1, 1, :positive)
    (earlier, recorded) = (ballot(review, bo, 1, 1), entries(review))
    expect earlier.reason == "Blueing needs 300 C" and votes_owed(review) == [12, 11, 12]

    wait(1h)
    pressed_at = Clock.now()
    review.vote_neither(bo, review.blanks(:inspection, 1, [2, 3, 4]))
    answered_at = Clock.now()
    if each(false, true) {
      kill()
      start([])
    }

    expect votes_of(review, bo) == ["+..", "○..", "○..", "○.."]
    expect ballot(review, bo, 1, 1) == earlier
    for cause in 2..=4 {
      cast = ballot(review, bo, cause, 1)
      expect cast.reason == "" and cast.cast_at is some(at) and pressed_at <= at <= answered_at
    }

    expect votes_owed(review) == [12, 8, 12] and entries(review) == recorded
    explain(review, bo, 2, 1, :neither)
    expect ballot(review, bo, 2, 1).reason == "Blueing needs 300 C"
  })
}

test "a press for a cause leaves out the inspections that take no vote" {
  play(() => {
    review = blank_review()
    review.list(:inspection, ["Teardown"])
    review.begin(1)
    review.find(2, :inconclusive)
    review.set_aside(3)
    for closed in 1..=3 {
      expect review.vote_neither(bo, review.blanks(:cause, 2, [closed, 4])) fails e
        and e.message == changed
      expect review.vote_neither(bo, review.blanks(:inspection, closed, [1, 2, 3, 4])) fails e
        and e.kind is :forbidden
    }

    review.vote_neither(bo, review.blanks(:cause, 2, [4]))
    expect votes_of(review, bo) == ["....", "...○", "....", "...."]
    review.chair().send(Server.set_aside.bring_back(review.id, 3))
    review.vote_neither(bo, review.blanks(:cause, 2, [3]))
    expect votes_of(review, bo)[1] == "..○○"
  })
}

type Change = listed | reworded | detailed | removed | voted | taken_back

test "a press casts nothing if its predictions or their wording have changed" {
  play(() => {
    review = blank_review()
    (kind, other) = each((Kind.cause, Kind.inspection), (Kind.inspection, Kind.cause))
    (id, chair) = (review.id, review.chair())
    (cause, inspection) = if kind is :cause { (1, 3) } else { (3, 1) }
    review.vote(cause, inspection, ".+.")
    offer = review.blanks(kind, 1, if kind is :cause { [1, 2] } else { [1, 2, 4] })
    second = review.item(other, 2).wording
    match each(Change.listed, :reworded, :detailed, :removed, :voted, :taken_back) {
      :listed => review.list(other, ["Another"])
      :reworded => review.reword(other, 2, Wording { title: "The opposite" })
      :detailed => review.reword(other, 2, Wording { ..second, detail: "Only when it's hot" })
      :removed => chair.send(Server.listings.remove(id, review.seen(other, 2)))
      :voted => review.vote(1, 1, ".-.")
      :taken_back =>
        review.members[bo].send(Server.votes.cast(id, review.question(cause, inspection), none))
    }

    earlier = votes_of(review, bo)
    expect review.vote_neither(bo, offer) fails e
      and (e.code, e.message) == ("changed_elsewhere", changed)
    expect votes_of(review, bo) == earlier
  })
}

test "a press casts nothing if its own cause or inspection has been reworded or removed" {
  play(() => {
    (review, kind) = (blank_review(), each(Kind.cause, Kind.inspection))
    offer = review.blanks(kind, 1, if kind is :cause { [1, 2, 3] } else { [1, 2, 3, 4] })
    review.reword(kind, 1, Wording { title: "The opposite" })
    expect review.vote_neither(bo, offer) fails e and e.message == changed
    expect votes_owed(review) == [12, 12, 12]

    review.chair().send(Server.listings.remove(review.id, review.seen(kind, 1)))
    expect review.vote_neither(bo, offer) fails e
      and e.message == "{kind.label(1)} isn't on the list."
  })
}

test "a press isn't stopped by other people's votes, or by a change elsewhere in the matrix" {
  play(() => {
    review = blank_review()
    offer = review.blanks(:inspection, 1, [1, 2, 3, 4])
    review.vote(1, 1, "+.-")
    review.vote(2, 2, ".+.")
    review.list(:inspection, ["Teardown"])
    review.vote_neither(bo, offer)
    expect votes_of(review, bo) == ["○...", "○+..", "○...", "○..."]
  })
}

test "nobody presses without a seat, or once the investigation is concluded" {
  play(() => {
    review = blank_review()
    offer = review.blanks(each(Kind.cause, Kind.inspection), 1, [1, 2, 3])
    pressing = Server.blanks.vote_neither(review.id, offer)
    expect joined("mal").send(pressing) fails e and e.kind is :not_found
    expect anonymous().send(pressing) fails e and e.kind is :signed_out
    expect signed_in("admin").send(pressing) fails e and e.kind is :forbidden
    review.conclude()
    expect review.members[bo].send(pressing) fails e
      and e.message == "This investigation has been concluded."
  })
}

test "a press that's sent again after a restart doesn't bring back a vote that was taken back" {
  play(() => {
    review = blank_review()
    for inspection in [2, 3] { review.vote(1, inspection, ".+.") }
    same_call = review.members[bo].with_header("idempotency-key", "first-press")
    pressing = Server.blanks.vote_neither(review.id, review.blanks(:cause, 1, [1]))
    same_call.send(pressing)
    review.members[bo].send(Server.votes.cast(review.id, review.question(1, 1), none))
    kill()
    start([])
    same_call.send(pressing)
    expect votes_of(review, bo)[0] == ".++"
  })
}

type Rival = own_vote | own_press | other_member | beginning

test "a press that races another change casts all of its votes or none" {
  play(() => {
    (review, rival) = (blank_review(), each(Rival.own_vote, :own_press, :other_member, :beginning))
    (id, members) = (review.id, review.members)
    pressing = Server.blanks.vote_neither(id, review.blanks(:cause, 1, [1, 2, 3]))
    crossing = Server.blanks.vote_neither(id, review.blanks(:inspection, 2, [1, 2, 3, 4]))
    voting = Server.votes.cast(id, review.question(1, 2), :positive)
    beginning = Server.beginnings.begin(id, review.preview(2))
    statuses = simulate(only: [], () => tasks.map_index(2, i => {
      reply = match rival {
        _ if i == 0 => members[bo].post_call(pressing)
        :own_vote => members[bo].post_call(voting)
        :own_press => members[bo].post_call(crossing)
        :other_member => members[cy].post_call(crossing)
        :beginning => members[ann].post_call(beginning)
      }

      reply.status()
    }))

    expect (rival, statuses[0], statuses[1], votes_of(review, bo).join(" ")[..]) is (
      :own_vote,
      200,
      200,
      "○+○ ... ... ...",
    )
      | (:own_vote, 400, 200, ".+. ... ... ...")
      | (:own_press, 200, 400, "○○○ ... ... ...")
      | (:own_press, 400, 200, ".○. .○. .○. .○.")
      | (:other_member, 200, 200, "○○○ ... ... ...")
      | (:beginning, 200, 400, "○○○ ... ... ...")
      | (:beginning, 400, 200, "... ... ... ...")
  })
}
