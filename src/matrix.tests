import test_tabs { BrowserTab, css }
import server/scenarios
import ./gearbox { gearbox_review }
import ./main { play }
import ./review { convene }

with scenarios, test_tabs

// The badges in each row of the matrix.
fn standings(tab: BrowserTab) -> List<Text> {
  tab.texts(css(".cell .badge")).chunks(4).map(row => row.join(" | "))
}

test "the matrix shows where the board stands on each prediction" {
  play(() => {
    tab = gearbox_review().open(0, "/predictions")
    expect standings(tab) == [
      "+ Positive | − Negative | ○ Neither | Awaiting votes",
      "− Negative | + Positive | − Negative | − Negative",
      "− Negative | + Positive | + Positive | Awaiting votes",
      "Disputed | Disputed | − Negative | + Positive",
      "− Negative | − Negative | Disputed | ○ Neither",
    ]
    expect tab.count(css(".cell.owed")) == 2
  })
}

test "a bar has a block for each seat, the largest side first, and a mark at two-thirds" {
  play(() => {
    review = convene(["ann", "bo", "cy", "di"])
    tab = review.open(0, "/predictions")
    expect tab.has_text(css(".empty"), "once the board has listed a cause and an inspection")

    review.list(:cause, ["Oil loss"])
    review.list(:inspection, ["Flow test"])
    review.vote(1, 1, "+-.-")
    tab.reload()
    expect tab.attribute(css(".tally"), "aria-label") == "2 negative, 1 positive, 1 not voted"
    for index, block in ["seat negative", "seat negative", "seat positive", "two-thirds", "seat"] {
      expect tab.attribute(css(".tally > :nth-child({index + 1})"), "class") == block
    }
  })
}
