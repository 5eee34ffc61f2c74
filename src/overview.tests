// These scenes read back what the screens make of the votes in gearbox.tests. Each answer was
// worked out by hand from those.
import test_tabs { BrowserTab, css }
import server/scenarios { becomes_true }
import ./gearbox { gearbox_review }
import ./main { play }
import ./review { Review, blank_review, convene }

with scenarios, test_tabs

const none_to_do = "No inspection still to be done separates two surviving causes."

fn ranking(tab: BrowserTab) -> List<Text> {
  tab.texts(css("tbody .tag, tbody td:not(:first-child)")).chunks(5).map(row => row.join("|"))
}

test "the best inspection is recommended, with what each finding would rule out" {
  play(() => {
    tab = gearbox_review().open(1)
    expect tab.texts(css(".recommendation h3 .tag")) == ["I2"]
    expect tab.texts(css(".pairs")) == ["Separates 4 of 10 pairs"]
    expect tab.texts(css(".branch.positive .tag")) == ["C1", "C5"]
    expect tab.texts(css(".branch.negative .tag")) == ["C2", "C3"]
    expect tab.texts(css(".unaffected")) == ["C4 would survive either way."]
    expect tab.texts(css(".blind-spots"))
      == ["As the votes stand, no remaining inspection separates C1 from C4 or C4 from C5."]

    tab.click("Inspections")
    expect ranking(tab) == [
      "I2|Best next|4 of 10|4|1",
      "I1|Ready|3 of 10|4|1",
      "I3|Ready|2 of 10|4|1",
      "I4|Ready|1 of 10|3|0",
    ]
    expect tab.attribute(css("tbody tr:has([href$='/2']) .track i"), "style") == "width: 40%;"
  })
}

test "the recommendation follows the findings, and shows a tie as a tie" {
  play(() => {
    review = gearbox_review()
    tab = review.open(1)
    review.find(2, :positive)
    expect becomes_true(15s, () => tab.texts(css(".pairs")) == ["Separates 2 of 3 pairs"])
    expect tab.texts(css(".recommendation h3 .tag")) == ["I3"]

    review.find(3, :inconclusive)
    review.vote(4, 1, "...+.")
    review.vote(3, 4, "--.-.")
    tab.reload()
    expect tab.texts(css(".recommendation h3 .tag")) == ["I1", "I4"]
    expect tab.is_visible("These 2 tie for the most pairs, so any of them would do.")

    tab.click("Inspections")
    expect ranking(tab) == [
      "I1|Best next|2 of 3|3|0",
      "I4|Best next|2 of 3|3|0",
      "I2|Found positive|||",
      "I3|Inconclusive|||",
    ]
  })
}

test "when nothing is recommended, the overview says why" {
  play(() => {
    review = convene(["ann"])
    expect review.open(0).has_text(css(".next"), "Begin by listing the possible causes")
    review.list(:cause, ["Oil loss"])
    expect review.open(0).has_text(css(".next"), "Only one cause is in question")
    review.list(:cause, ["Fatigue"])
    expect review.open(0).has_text(css(".next"), "There's no inspection left to make.")
    review.list(:inspection, ["Flow test"])
    for cause in [1, 2] { review.vote(cause, 1, "+") }
    expect review.open(0).has_text(css(".next"), none_to_do)
    review.find(1, :negative)
    expect review.open(0).has_text(css(".next"), "Every cause has been ruled out.")
  })
}

// The board agrees that I1 separates C1 from C2.
fn separated_by_first() -> Review {
  review = blank_review()
  for row, seats in ["++.", "--."] { review.vote(row + 1, 1, seats) }
  review
}

test "the overview names an inspection that's set aside and would separate a pair" {
  play(() => {
    review = separated_by_first()
    review.set_aside(1)
    tab = review.open(0)
    expect review.recommended() == "" and tab.has_text(css(".next"), none_to_do)
    named = "I1 Flow test, which is set aside, would separate 1 pair."
    expect tab.texts(css(".set-aside")) == [named]

    for number in [2, 3] { review.set_aside(number) }
    tab.reload()
    expect tab.texts(css(".set-aside")) == [named] and tab.texts(css(".next .tag")) == ["I1"]

    tab.click("Flow test")
    tab.click("Bring back")
    tab.click("Overview")
    expect tab.texts(css(".recommendation h3 .tag")) == ["I1"] and tab.count(css(".set-aside")) == 0
  })
}

test "the overview doesn't deny what an inconclusive inspection was agreed to separate" {
  play(() => {
    review = separated_by_first()
    review.find(1, :inconclusive)
    tab = review.open(0)
    expect tab.has_text(css(".next"), none_to_do) and tab.count(css(".next .tag")) == 0
  })
}

test "while the board waits for a finding, the overview still names what's set aside" {
  play(() => {
    review = separated_by_first()
    for (cause, seats) in [(3, "++."), (1, "--."), (4, "--.")] { review.vote(cause, 2, seats) }
    review.set_aside(2)
    review.begin(1)
    tab = review.open(0)
    expect tab.texts(css(".next p")) == [
      "Nothing that's ready would help to separate two surviving causes. The board is waiting for a finding.",
      "I2 Hardness, which is set aside, would separate 2 pairs.",
    ]
    expect tab.is_disabled("Conclude the investigation")
    expect tab.is_visible("Not while an inspection is under way.")
  })
}

fn figures(tab: BrowserTab) -> List<Text> { tab.texts(css(".stats dd:not(.row), .stats dd span")) }

test "the overview lists the open disputes, with the most at stake first" {
  play(() => {
    tab = gearbox_review().open(4)
    expect figures(tab) == ["5 of 5", "0 of 4", "3", "5"]
    expect tab.texts(css(".dispute .tag")) == ["C4", "I1", "C4", "I2", "C5", "I3"]
    expect tab.texts(css(".sides")) == [
      "3 positive, 2 negative",
      "2 positive, 2 neither, 1 not voted",
      "2 positive, 2 negative, 1 not voted",
    ]
    expect tab.texts(css(".stake"))
      == [3, 2, 2].map(pairs => "Agreeing could separate {pairs} more pairs")

    tab.click(css("li:first-child > .dispute"))
    tab.click("Positive, C4 for I1")
    tab.click("Close")
    expect figures(tab)[2] == "2"
    expect tab.texts(css(".pairs")) == ["Separates 6 of 10 pairs"]
  })
}

test "a finding ends the disputes and the votes owed on its inspection and the causes it rules out" {
  play(() => {
    review = gearbox_review()
    review.find(2, :positive)
    tab = review.open(4)
    expect figures(tab) == ["3 of 5", "1 of 4", "1", "2"]
    expect tab.texts(css(".dispute .tag")) == ["C4", "I1"]
    expect tab.texts(css(".causes .tag")) == ["C2", "C3", "C4", "C1", "C5"]
    expect tab.texts(css(".causes small")) == ["Ruled out by I2", "Ruled out by I2"]
  })
}

test "the overview names each finding that rules a cause out" {
  play(() => {
    review = blank_review()
    for number in 1..=3 { review.vote(1, number, "++.") }
    for number in 1..=3 { review.find(number, :negative) }
    expect review.open(0).texts(css(".causes small")) == ["Ruled out by I1, I2, and I3"]
  })
}

test "each cause shows the findings that bear on it" {
  play(() => {
    review = gearbox_review()
    review.find(1, :negative)
    review.find(4, :inconclusive)
    tab = review.open(1, "/causes")
    expect tab.texts(css("h3 .tag")) == ["C2", "C3", "C4", "C5", "C1"]
    expect tab.texts(css(".card .status"))
      == ["Survives", "Survives", "Survives", "Survives", "Ruled out"]
    expect tab.texts(css(".evidence > :last-child")) == [
      "“Flow-test the oil jets” was negative, as 5 of 5 predicted.",
      "“Flow-test the oil jets” was negative, as 4 of 5 predicted.",
      "“Flow-test the oil jets” was negative, as 4 of 5 predicted.",
      "“Flow-test the oil jets” was negative, but 5 of 5 predicted positive.",
    ]
  })
}

test "a dispute with less at stake goes last, though its inspection comes first" {
  play(() => {
    review = gearbox_review()
    review.vote(5, 1, "o....")
    tab = review.open(0)
    expect tab.texts(css(".dispute .tag")) == ["C4", "I1", "C4", "I2", "C5", "I3", "C5", "I1"]
    expect tab.texts(css(".stake"))[3] == "Agreeing could separate 1 more pair"
  })
}

test "a chair who sits alone is told to seat the others" {
  play(() => {
    var review = convene(["ann"])
    expect review.open(0).is_visible("Seat the others")
    review.seat("bo")
    expect not review.open(0).is_visible("Seat the others")
  })
}

test "a long list of pairs that nothing separates ends with a count of the rest" {
  play(() => {
    review = gearbox_review()
    review.list(:cause, ["Wrong oil", "Resonance"])
    expect review.open(0).has_text(css(".blind-spots"), "C2 from C7, C3 from C6, or 7 other pairs.")
  })
}
