import calls { Edit }
import test_tabs { css }
import server/scenarios { kill, start, wait }
import ../share/terms { Prediction }
import ./account { signed_in }
import ./gearbox { gearbox_review, teardown_review }
import ./main { play }
import ./races { race }
import ./review { convene }
import ./rows { Wording }
import ./board
import ./findings
import ./votes

with scenarios

const locked = "This inspection is under way, so its votes are locked."
const already_begun = "This inspection is already under way."

test "the chair begins an inspection, which is under way until its finding is entered" {
  play(() => {
    review = teardown_review()
    (id, bo) = (review.id, review.members[1])
    expect review.recommended() == "I4"
    for other in [copy bo, signed_in("admin")] {
      expect other.send(Server.beginnings.begin(id, review.preview(4))) fails e
        and e.message == "Only the chair can do that."
    }

    review.begin(4)
    expect review.last_entry() == "Ann: Began I4, which locked its votes."
    expect review.recommended() == "I3"

    kill()
    start([])
    expect review.inspection(4).stage is :under_way and review.inspection(4).begun?.author == "Ann"
    for prediction in [some(Prediction.negative), none] {
      expect bo.send(Server.votes.cast(id, review.question(1, 4), prediction)) fails e
        and e.message == locked
    }

    explaining = Server.votes.explain(id, 1, 4, Seen.of(:positive), Edit.of("", "As I said"))
    expect bo.send(explaining) fails e and e.message == locked
    expect review.begin(4) fails e and e.message == already_begun
    expect review.set_aside(4) fails e and e.message == already_begun
    expect review.conclude() fails e and e.message == "I4 is under way, so enter its finding first."
    correcting = Server.findings.correct(id, 4, Seen.of(0), :negative, "Typo")
    expect review.chair().send(correcting) fails e and e.message == "I4 has no finding to correct."

    review.find(4, :negative)
    expect review.last_entry() == "Ann: Entered the finding of I4 as negative."
    expect review.surviving() == "C3 C4"
    review.conclude()
    expect review.begin(1) fails e and e.message == "This investigation has been concluded."
  })
}

test "a finding is judged by the board as it was at the beginning" {
  play(() => {
    var review = teardown_review()
    review.vote(1, 4, "..-")
    review.begin(4)
    review.members[1].send(Server.board.unseat(review.id, review.ids[1]))
    review.seat("Di")
    review.approve([2])
    review.list(:cause, ["Resonance"])

    seats = review.chair().send(Server.board.seats(review.id)).seats
    expect seats.map(it => "{it.name} {it.votes_owed}") == ["Ann 3", "Cy 3", "Di 15"]
    expect review.vote(1, 4, "...-") fails e and e.message == locked
    review.find(4, :negative)
    expect review.surviving() == "C3 C4 C5"
    expect review.ballots(1, 4).map(it => it.voter) == ["Ann", "Bo", "Cy"]
  })
}

test "an inspection that's under way stays as it is, even with no votes" {
  play(() => {
    review = convene(["ann"])
    review.list(:inspection, ["Flow test"])
    review.begin(1)
    refusal = "It's under way, so it has to stay as it is."
    expect review.reword(:inspection, 1, Wording { title: "Hardness" }) fails e
      and e.message == refusal
    expect review.remove(:inspection, 1) fails e and e.message == refusal
  })
}

test "an inspection that's set aside, or has its finding, isn't begun" {
  play(() => {
    review = teardown_review()
    review.set_aside(1)
    review.find(2, :inconclusive)
    expect review.begin(1) fails e
      and e.message == "Bring this inspection back before beginning it."
    expect review.begin(2) fails e and e.message == "This inspection's finding is already in."
  })
}

test "a beginning is refused if what the chair saw has changed, but not for any other vote" {
  play(() => {
    review = teardown_review()
    beginning = Server.beginnings.begin(review.id, review.preview(4))
    review.vote(1, 4, ".--")
    expect review.chair().send(beginning) fails e and e.code == "changed_elsewhere"

    review.vote(1, 4, ".+.")
    review.members[2].send(Server.votes.cast(review.id, review.question(1, 4), none))
    expect review.chair().send(beginning) fails e and e.code == "changed_elsewhere"

    review.vote(1, 4, "..o")
    review.chair().send(beginning)
  })
}

test "if a vote races a beginning, what's locked is what the chair saw" {
  play(() => {
    review = convene(["ann", "bo"])
    review.list(:cause, ["Oil loss"])
    review.list(:inspection, ["Flow test"])
    beginning = Server.beginnings.begin(review.id, review.preview(1))
    voting = Server.votes.cast(review.id, review.question(1, 1), :negative)
    statuses = race([review.chair().new_call(beginning), review.members[1].new_call(voting)])
    shown = review.inspection(1)
    expect (statuses[0], statuses[1], shown.stage, shown.missing_votes) is (200, 403, :under_way, 2)
      | (400, 200, :pending, 1)
  })
}

// ## Through the page

test "the chair sees what a beginning would lock, and the board sees it under way" with test_tabs {
  play(() => {
    review = gearbox_review()
    tab = review.open(0, "/inspections/3")
    tab.click("Begin")
    tab.press("escape")
    expect tab.count(css("dialog")) == 0 and review.inspection(3).stage is :pending
    tab.click("Begin")
    expect tab.texts(css(".outcome span"))
      == ["Rules out C2 and C4", "Rules out C3", "Rules nothing out"]
    expect tab.has_text(css(".alert"), "The board has 2 votes still to cast.")
    tab.click("Begin it and lock the votes")
    expect tab.texts(css(".stage .badge")) == ["Under way"] and tab.is_visible("Votes are locked")
    expect tab.texts(css(".poll .badge"))[4] == "Not agreed" and tab.count(css(".effect")) == 0
    for hidden in ["Begin", "Set aside", "Positive, C1 for I3"] {
      expect not tab.is_visible(hidden)
    }

    member = review.open(4)
    expect member.texts(css(".under-way h3 .tag")) == ["I3"]
    expect member.has_text(css(".under-way header"), "Begun by Ines, Mar 1, 2027")
    expect member.texts(css(".under-way .positive .tag")) == ["C2", "C4"]
    expect member.texts(css(".under-way .negative .tag")) == ["C3"]
    expect member.texts(css(".dispute .tag")) == ["C4", "I1", "C4", "I2"]
    expect member.texts(css(".stats dd span")) == ["4"]
    member.click("Predictions")
    expect member.texts(css("th .badge"))[2] == "Under way"
    member.click("C5 for I3: 2 positive, 2 negative, 1 not voted")
    expect member.is_visible("The inspection is under way, so these votes are locked.")
    expect review.open(0).is_disabled("Conclude the investigation")

    tab.click("Enter finding")
    expect tab.count(css(".alert")) == 0
    tab.click("Negative")
    tab.click("Enter it")
    expect tab.texts(css(".ruled-out .tag")) == ["C3"]
    expect review.open(4).count(css(".under-way")) == 0
  })
}

test "only a change while the dialog is open stops a beginning, and just once" with test_tabs {
  play(() => {
    (review, is_open) = (teardown_review(), each(false, true))
    tab = review.open(0, "/inspections/4")
    if is_open { tab.click("Begin") }
    review.vote(1, 4, ".--")
    wait(15s)
    if not is_open { tab.click("Begin") }
    expect tab.texts(css(".outcome span"))[..2] == ["Rules out C1, C3, and C4", "Rules out C2"]

    tab.click("Begin it and lock the votes")
    expect (review.inspection(4).stage is :pending) == is_open
    if is_open { tab.click("Begin it and lock the votes") }
    expect review.inspection(4).stage is :under_way
  })
}
