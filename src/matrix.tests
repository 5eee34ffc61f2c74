import test_tabs { BrowserTab, css }
import server/scenarios
import server/scenarios { becomes_true, wait }
import ./account { signed_in }
import ./gearbox { gearbox_review }
import ./main { play }
import ./review { blank_review, convene }

with scenarios, test_tabs

// The badges in each row of the matrix.
fn standings(tab: BrowserTab) -> List<Text> {
  tab.texts(css(".cell .badge")).chunks(4).map(row => row.join(" | "))
}

test "the matrix shows where the board stands on each prediction" {
  play(() => {
    tab = gearbox_review().open(0, "/predictions")
    expect standings(tab) == [
      "+ Positive | − Negative | ○ Neither | Awaiting votes",
      "− Negative | + Positive | − Negative | − Negative",
      "− Negative | + Positive | + Positive | Awaiting votes",
      "Disputed | Disputed | − Negative | + Positive",
      "− Negative | − Negative | Disputed | ○ Neither",
    ]
    expect tab.count(css(".cell.owed")) == 2
  })
}

test "a bar has a block for each seat, the largest side first, and a mark at two-thirds" {
  play(() => {
    review = convene(["ann", "bo", "cy", "di"])
    tab = review.open(0, "/predictions")
    expect tab.has_text(css(".empty"), "once the board has listed a cause and an inspection")

    review.list(:cause, ["Oil loss"])
    review.list(:inspection, ["Flow test"])
    review.vote(1, 1, "+-.-")
    tab.reload()
    expect tab.attribute(css(".tally"), "aria-label") == "2 negative, 1 positive, 1 not voted"
    for index, block in ["seat negative", "seat negative", "seat positive", "two-thirds", "seat"] {
      expect tab.attribute(css(".tally > :nth-child({index + 1})"), "class") == block
    }
  })
}

test "a member goes through the votes that they owe, and the others see it" {
  play(() => {
    review = gearbox_review()
    (chair, tab) = (review.open(0, "/predictions"), review.open(3, "/predictions"))
    tab.click("Cast your 2 votes")
    tab.click("Negative, C1 for I4")
    expect tab.attribute("Negative, C1 for I4", "aria-pressed") == "true"
    expect tab.texts(css(".standing .badge")) == ["− Negative"]
    expect tab.is_visible("It takes 4 of 5 to agree")

    tab.click("Next to vote on")
    tab.click("Positive, C3 for I4")
    expect tab.texts(css(".standing .badge")) == ["Disputed"]
    expect not tab.is_visible("Next to vote on")
    expect becomes_true(
      15s,
      () => chair.is_visible("C3 for I4: 1 positive, 1 negative, 3 not voted"),
    )
  })
}

test "a member gives a reason, which the board can read, and takes the vote back" {
  play(() => {
    review = gearbox_review()
    tab = review.open(2, "/predictions")
    tab.click("C4 for I2: 2 positive, 2 neither, 1 not voted")
    tab.type("Your reason", "A dent may not start a crack.")
    tab.click("Save reason")

    onlooker = signed_in("admin").open_tab("/investigations/{review.id}/predictions")
    onlooker.click("C4 for I2: 2 positive, 2 neither, 1 not voted")
    expect onlooker.texts(css(".ballots b")) == ["Ines", "Bo", "Chidi", "Dana", "Emil"]
    expect onlooker.texts(css(".ballots li > :last-child"))
      == ["+ Positive", "+ Positive", "○ Neither", "○ Neither", "No vote"]
    expect onlooker.texts(css(".ballots li:nth-child(3) p")) == ["A dent may not start a crack."]
    expect not onlooker.is_visible("Positive, C4 for I2")

    tab.click("Take back my vote")
    expect tab.texts(css(".ballots li:nth-child(3) > :last-child")) == ["No vote"]
  })
}

test "a reason isn't put beside a vote that it wasn't written for" {
  play(() => {
    review = gearbox_review()
    tab = review.open(0, "/predictions")
    tab.click("C4 for I1: 3 positive, 2 negative")
    tab.type("Your reason", "Debris would block a jet.")
    tab.set_network(:late_request(5s))
    tab.click("Save reason")
    review.vote(4, 1, "-....")  // She changes her mind on another device.
    wait(10s)

    ballot = review.ballots(4, 1)[0]
    expect (ballot.prediction, ballot.reason) == (:negative, "")
    expect tab.value("Your reason") == "Debris would block a jet."
    expect tab.is_visible("Your vote has changed since you wrote that.")
  })
}

test "a member who changes their vote can go straight on to give a reason for the new one" {
  play(() => {
    review = gearbox_review()
    tab = review.open(0, "/predictions")
    tab.click("C4 for I1: 3 positive, 2 negative")
    tab.click("Negative, C4 for I1")
    tab.type("Your reason", "The filter would stop it.")
    tab.click("Save reason")
    expect tab.texts(css(".ballots p")) == ["The filter would stop it."]
  })
}

test "a reason that isn't saved yet isn't lost by going on to the next vote" {
  play(() => {
    tab = gearbox_review().open(3, "/predictions")
    tab.click("Cast your 2 votes")
    tab.click("Negative, C1 for I4")
    tab.type("Your reason", "Starvation leaves no chips at first.")
    tab.click("Next to vote on")
    expect tab.texts(css(".question .tag")) == ["C1", "I4"]
    tab.click("Keep editing")
    expect tab.value("Your reason") == "Starvation leaves no chips at first."
  })
}

test "a vote is changed once, whatever the network does" {
  play(() => {
    review = convene(["ann"])
    review.list(:cause, ["Oil loss"])
    review.list(:inspection, ["Flow test"])
    review.vote(1, 1, "+")
    tab = review.open(0, "/predictions")
    tab.click("C1 for I1: 1 positive")
    tab.set_network(each(:lost_request(1), :lost_reply(1), :repeat(5s)))
    tab.click("Negative, C1 for I1")
    wait(45s)
    expect tab.attribute("Negative, C1 for I1", "aria-pressed") == "true"
    expect review.record().count(it => it.topic is :vote) == 1
  })
}

test "on paper, 12 causes by 20 inspections fit the width, and the screen is then as it was" {
  set_time_limit(2m)
  play(() => {
    review = convene(["ann"])
    for number in 1..=12 {
      review.list(:cause, ["Fatigue of the input pinion {number}"])
    }

    for number in 1..=20 {
      review.list(:inspection, ["Check the tooth contact pattern {number}"])
    }

    tab = review.open(0, "/predictions")
    tab.resize(739, 979)  // upright Letter, inside its margins
    (shown, drawn) = (tab.screen(), tab.count(css("table")))

    tab.set_printing(true)
    cells = tab.bounding_boxes(css(".cell"))
    expect cells.size == 240 and cells.all(it => it.x + it.width <= 739.0)
    expect not tab.overflows_horizontally(css("html, .cell, .subject, .inspection"))

    tab.set_printing(false)
    expect tab.screen() == shown and drawn == 1 and tab.count(css("table")) == 1
  })
}

test "on paper, the matrix has a finding, what it rules out, and the member's own votes" {
  play(() => {
    review = blank_review()
    for row, seats in ["++.", "--.", "+-."] { review.vote(row + 1, 1, seats) }
    review.find(1, :positive)
    tab = review.open(0, "/predictions")
    tab.set_printing(true)
    expect tab.texts(css(".printout thead .badge"))[0] == "Found positive"
    expect tab.texts(css(".printout td:nth-child(2) .badge"))
      == ["+ Positive", "− Negative", "Not agreed", "Not agreed"]
    expect tab.texts(css(".printout td:nth-child(2) .mine"))[..2]
      == ["You: positive", "Rules it out"]
    expect tab.texts(css(".printout .ruled-out .tag")) == ["C2"]
  })
}

test "a member sees their own votes, and is led back to one that they skipped" {
  play(() => {
    tab = gearbox_review().open(4, "/predictions")
    expect tab.is_visible("5 causes × 4 inspections")
    expect tab.texts(css(".mine"))[12..16]
      == ["You: negative", "Needs your vote", "You: negative", "You: positive"]

    tab.click("C3 for I4: 1 negative, 4 not voted")
    tab.click("Next to vote on")
    expect tab.texts(css(".question .tag")) == ["C5", "I1"]
  })
}
