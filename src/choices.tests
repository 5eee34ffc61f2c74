// A member's last choice on a prediction is their vote, or they're told that it wasn't saved.
import test_tabs { BrowserTab, css, role }
import server/scenarios { wait }
import ../share/terms { Prediction, Standing }
import ./main { play }
import ./review { Review, blank_review }
import ./rows { Wording }

with scenarios, test_tabs

const bo = 1

// Where Bo can vote on C1 for I1.
type Place = screen | sheet

fn open(review: Review, place: Place) -> BrowserTab {
  tab = review.open(bo, "/inspections/1")
  if place is :sheet { tab.click("See the votes on C1") }
  tab
}

// A choice of none takes the vote back, which only the sheet offers.
fn press(tab: BrowserTab, place: Place, choice: Prediction?, cause: Int = 1) {
  prediction = choice else return tab.click("Take back my vote")
  within = if place is :sheet { "dialog" } else { ".predictions" }
  tab.click(css("{within} [aria-label='{prediction.label}, C{cause} for I1']"))
}

test "the last of several presses stands, though none has been answered" {
  play(() => {
    (review, place) = (blank_review(), each(Place.screen, Place.sheet))
    review.vote(1, 1, "+..")
    (presses, standing): (List<Prediction>, Standing) = each(
      ([:positive, :negative, :positive], :agreed(:positive)),
      ([:positive, :negative, :neither, :negative], :disputed),
    )
    tab = open(review, place)
    tab.set_network(:late_reply(2s))
    for choice in presses {
      press(tab, place, choice)
      wait(600ms)
    }

    wait(10s)
    expect review.ballots(1, 1)[bo].prediction == presses.last()
    expect review.inspection(1).cells[0].standing == standing
    second_thoughts = review.record().filter(it => it.topic is :vote).map(it => it.text)
    expect second_thoughts == List.filled_by(presses.size - 1, at => {
      "Changed their vote on C1 for I1 from {presses[at].name} to {presses[at + 1].name}."
    })
  })
}

test "taking a vote back stands as the last choice, though nothing has been answered" {
  play(() => {
    review = blank_review()
    review.vote(1, 1, ".+.")
    tab = open(review, :sheet)
    tab.set_network(:late_reply(2s))
    for choice in [none, some(Prediction.negative), none] {
      press(tab, :sheet, choice)
      wait(600ms)
    }

    wait(10s)
    expect review.ballots(1, 1)[bo].prediction is none
  })
}

test "a vote can be taken back while its reason is being saved" {
  play(() => {
    review = blank_review()
    review.vote(1, 1, ".+.")
    tab = open(review, :sheet)
    tab.type("Your reason", "The jets were dry.")
    tab.set_network(:late_reply(2s))
    tab.click("Save reason")
    wait(600ms)
    press(tab, :sheet, none)
    wait(10s)
    expect review.ballots(1, 1)[bo].prediction is none
  })
}

test "the last press stands if it repeats one that's on its way from the other place" {
  play(() => {
    review = blank_review()
    tab = open(review, :sheet)
    tab.set_network(:late_reply(2s))
    press(tab, :sheet, :positive)
    tab.click("Close")
    for choice in [Prediction.neither, :positive] { press(tab, :screen, choice) }
    expect tab.texts(css("[aria-pressed=true]")) == ["+ Positive"]
    wait(10s)
    expect review.ballots(1, 1)[bo].prediction == :positive and tab.texts(role(:alert)) == []
  })
}

test "a member is told if the votes were locked before their press arrived" {
  play(() => {
    (review, place) = (blank_review(), each(Place.screen, Place.sheet))
    review.vote(1, 1, ".+.")
    tab = open(review, place)
    tab.set_network(:late_request(1s))
    press(tab, place, :negative)
    review.begin(1)
    wait(10s)
    expect review.ballots(1, 1)[bo].prediction == :positive
    expect tab.is_visible("This inspection is under way, so its votes are locked.")
  })
}

// ## Any presses, on any network

table Pause | time: Duration {
  at_once   | 0s
  quick     | 200ms
  steady    | 600ms
  long      | 3s
}

type Fault = late_reply | late_request | lost_reply | lost_request | repeat

fn slow_down(tab: BrowserTab, fault: Fault) {
  tab.set_network(
    match fault {
      :late_reply => :late_reply(2s)
      :late_request => :late_request(2s)
      :lost_reply => :lost_reply(2)
      :lost_request => :lost_request(2)
      :repeat => :repeat(2s)
    },
    optional: true,
  )
}

// Bo saves a reason, or else chooses a vote. The sheet is C1's, and his screen has C2 too.
type Deed = explain | take_back | on_sheet(Prediction) | on_screen(is_c2: Bool, Prediction)

data Move { fault: Fault?, deed: Deed, pause: Pause }

type Moves = List<Move> where 2 <= it.size <= 8

test "each last choice is saved, however fast the presses and however slow the network" (
  first_fault: Fault,
  moves: Moves,
) {
  set_time_limit(5m)
  play(() => {
    review = blank_review()
    review.vote(1, 1, ".+.")
    tab = open(review, :sheet)
    var chosen: List<Prediction?> = [:positive, none]
    slow_down(tab, first_fault)
    for move in moves {
      if move.fault is some(fault) { slow_down(tab, fault) }
      is_sheet_open = tab.count(css("dialog")) > 0
      if move.deed is :on_screen(_, _) {
        if is_sheet_open { tab.click("Close") }
      } else if not is_sheet_open {
        tab.click("See the votes on C1")
      }

      match move.deed {
        :explain => if tab.is_visible("Save reason") { tab.click("Save reason") }
        :take_back => if tab.is_visible("Take back my vote") {
          press(tab, :sheet, none)
          chosen[0] = none
        }
        :on_sheet(choice) => {
          press(tab, :sheet, choice)
          chosen[0] = choice
        }
        :on_screen(is_c2, choice) => {
          cause = if is_c2 { 2 } else { 1 }
          press(tab, :screen, choice, cause)
          chosen[cause - 1] = choice
        }
      }

      wait(move.pause.time)
    }

    wait(1m)
    expect [1, 2].map(cause => review.ballots(cause, 1)[bo].prediction) == chosen
    expect tab.texts(css(".predictions [aria-pressed=true]"))
      == chosen.filter_map(choice => choice.map(it => "{it.sign} {it.label}"))
  })
}

// What stops a vote on C1 from being saved.
type Obstacle = outage | lock | new_wording

test "a member is told of a last choice that isn't saved, even once they've gone on to another" {
  set_time_limit(5m)
  play(() => {
    (review, place) = (blank_review(), each(Place.screen, Place.sheet))
    (obstacle, goes_on) = (Obstacle.all[each(0..Obstacle.all.size)], each(false, true))
    tab = open(review, place)
    tab.set_network(if obstacle is :outage { :offline } else { :late_request(1500ms) })
    for choice in [Prediction.positive, :negative, :positive] {
      press(tab, place, choice)
      wait(200ms)
    }

    if goes_on {
      if place is :sheet { tab.click("Close") }
      press(tab, :screen, :positive, cause: 2)
    }

    match obstacle {
      :outage => {}
      :lock => review.begin(1)
      :new_wording => review.reword(:cause, 1, Wording { title: "Overload" })
    }

    wait(1m)
    tab.set_network(:ok)
    wait(1m)
    expect review.ballots(1, 1)[bo].prediction is none
    expect tab.count(css("[aria-label$='C1 for I1'][aria-pressed=true]")) == 0
    why = match obstacle {
      :outage => "The server can't be reached."
      :lock => "This inspection is under way, so its votes are locked."
      :new_wording => "That didn't go through, because this has changed since you saw it."
    }

    expect tab.has_text(role(:alert), "Positive, C1 for I1: {why}")
  })
}

test "a member is told if their vote couldn't be taken back" {
  play(() => {
    (review, is_locked) = (blank_review(), each(true, false))
    review.vote(1, 1, ".+.")
    tab = open(review, :sheet)
    tab.set_network(if is_locked { :late_request(1s) } else { :offline })
    press(tab, :sheet, none)
    if is_locked { review.begin(1) }
    wait(1m)
    why = if is_locked { "its votes are locked." } else { "The server can't be reached." }
    expect review.ballots(1, 1)[bo].prediction == :positive and tab.has_text(role(:alert), why)
  })
}
