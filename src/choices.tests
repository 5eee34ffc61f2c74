// A member's last choice on a prediction is their vote, or they're told that it wasn't saved.
import test_tabs { BrowserTab, css }
import server/scenarios { wait }
import ../share/terms { Prediction, Standing }
import ./main { play }
import ./review { Review, blank_review }
import ./record
import ./votes

with scenarios, test_tabs

const bo = 1

// Where Bo can vote on C1 for I1.
type Place = screen | sheet

fn open(review: Review, place: Place) -> BrowserTab {
  tab = review.open(bo, "/inspections/1")
  if place is :sheet { tab.click("See the votes on C1") }
  tab
}

// A choice of none takes the vote back, which only the sheet offers.
fn press(tab: BrowserTab, place: Place, choice: Prediction?, cause: Int = 1) {
  prediction = choice else return tab.click("Take back my vote")
  within = if place is :sheet { "dialog" } else { ".predictions" }
  tab.click(css("{within} [aria-label='{prediction.label}, C{cause} for I1']"))
}

fn saved_vote(review: Review, cause: Int = 1) -> Prediction? {
  review.chair().send(Server.votes.ballots(review.id, cause, 1))[bo].prediction
}

fn second_thoughts(review: Review) -> List<Text> {
  lines = review.chair().send(Server.record.lines(review.id))
  lines.filter(it => it.topic is :vote).map(it => it.text)
}

test "the last of several presses stands, though none has been answered" {
  play(() => {
    (review, place) = (blank_review(), each(Place.screen, Place.sheet))
    review.vote(1, 1, "+..")
    (presses, standing): (List<Prediction>, Standing) = each(
      ([:positive, :negative, :positive], :agreed(:positive)),
      ([:positive, :negative, :neither, :negative], :disputed),
    )
    tab = open(review, place)
    tab.set_network(:late_reply(2s))
    for choice in presses {
      press(tab, place, choice)
      wait(600ms)
    }

    wait(10s)
    expect saved_vote(review) == presses.last()
    expect review.inspection(1).cells[0].standing == standing
    expect second_thoughts(review) == List.filled_by(presses.size - 1, at => {
      "Changed their vote on C1 for I1 from {presses[at].name} to {presses[at + 1].name}."
    })
  })
}

test "taking a vote back stands as the last choice, though nothing has been answered" {
  play(() => {
    review = blank_review()
    review.vote(1, 1, ".+.")
    tab = open(review, :sheet)
    tab.set_network(:late_reply(2s))
    for choice in [none, some(Prediction.negative), none] {
      press(tab, :sheet, choice)
      wait(600ms)
    }

    wait(10s)
    expect saved_vote(review) is none
  })
}

test "a vote can be taken back while its reason is being saved" {
  play(() => {
    review = blank_review()
    review.vote(1, 1, ".+.")
    tab = open(review, :sheet)
    tab.type("Your reason", "The jets were dry.")
    tab.set_network(:late_reply(2s))
    tab.click("Save reason")
    wait(600ms)
    press(tab, :sheet, none)
    wait(10s)
    expect saved_vote(review) is none
  })
}

test "a member is told if the votes were locked before their press arrived" {
  play(() => {
    (review, place) = (blank_review(), each(Place.screen, Place.sheet))
    review.vote(1, 1, ".+.")
    tab = open(review, place)
    tab.set_network(:late_request(1s))
    press(tab, place, :negative)
    review.begin(1)
    wait(10s)
    expect saved_vote(review) == :positive
    expect tab.is_visible("This inspection is under way, so its votes are locked.")
  })
}
