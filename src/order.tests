import test_tabs { css }
import server/scenarios
import ./account { signed_in }
import ./gearbox { chained_review, teardown_review }
import ./main { play }
import ./races { race }
import ./review { Review, blank_review, convene }
import ./rows { Wording }
import ./listings
import ./set_aside

with scenarios

// As in "I2 4, I4 4", for each that's recommended.
fn worths(review: Review) -> Text {
  best = review.matrix().inspections.filter(it => it.is_recommended)
  best.map(it => "I{it.number} {it.worth}").join(", ")
}

test "a teardown that separates nothing comes first, and the rest wait their turn" {
  play(() => {
    review = chained_review()
    expect review.begin(3) fails e and e.message == "This inspection is waiting for I2."
    expect review.begin(4) fails e and e.message == "This inspection is waiting for I2 and I3."
    expect worths(review) == "I2 4"

    review.begin(2)
    expect worths(review) == "I1 1" and review.inspection(4).waits_for == [2, 3]
    review.find(2, :inconclusive)
    expect worths(review) == "I3 4"
    review.find(3, :negative)
    expect review.surviving() == "C2 C3 C4" and worths(review) == "I4 2"
  })
}

test "nothing waits for what's set aside, though it waits through it" {
  play(() => {
    review = chained_review()
    review.set_aside(3)
    expect review.inspection(4).waits_for == [2] and review.recommended() == "I2"
    expect review.link(3, 1) fails e and e.message.starts_with("Bring this inspection back")
    review.set_aside(2)
    expect review.recommended() == "I4"
    review.chair().send(Server.set_aside.bring_back(review.id, 3))
    expect review.inspection(4).waits_for == [3] and review.recommended() == "I3"
    review.unlink(4, 3)
    expect review.recommended() == "I4"
  })
}

test "each inspection that another waits for is worth that one's pairs" {
  play(() => {
    review = teardown_review()
    for earlier in [1, 2] { review.link(4, earlier) }
    expect worths(review) == "I1 4, I2 4"
    for number in [1, 2] { review.begin(number) }
    expect worths(review) == "I3 3"
    review.begin(3)
    expect review.recommended() == "" and review.inspection(4).waits_for == [1, 2]
  })
}

test "a finding is taken out of order, and the record names what it was waiting for" {
  play(() => {
    review = chained_review()
    review.find(4, :positive)
    expect review.last_entry()
      == "Ann: Entered the finding of I4 as positive, which locked its votes. It was waiting for I2 and I3."
    expect review.vote(1, 4, ".-.") fails e and e.kind is :forbidden
    expect review.surviving() == "C1 C2" and worths(review) == "I1 1, I2 1"
  })
}

test "a link that would make a circle is refused, naming the inspections in it" {
  play(() => {
    review = chained_review()
    review.link(2, 1)
    expect review.link(2, 4) fails e and e.message == "That would make a circle of I2, I3 and I4."
    expect review.link(2, 2) fails e and e.message == "That would make a circle of I2."

    // It would still be a circle, though nothing in it would wait for I3.
    review.find(3, :inconclusive)
    expect review.link(2, 4) fails e and e.message == "That would make a circle of I2, I3 and I4."
    review.unlink(3, 2)
    review.link(2, 4)
  })
}

test "only the chair changes the order, and not once it's concluded" {
  play(() => {
    review = chained_review()
    call = each(Server.order.link(review.id, 4, 1), Server.order.unlink(review.id, 4, 3))
    for other in [copy review.members[1], signed_in("admin")] {
      expect other.send(call) fails e and e.message == "Only the chair can do that."
    }

    review.conclude()
    expect review.chair().send(call) fails e
      and e.message == "This investigation has been concluded."
  })
}

test "an inspection isn't removed while it has a link, nor linked once it has begun" {
  play(() => {
    review = chained_review()
    review.members[1].send(Server.listings.add(review.id, :inspection, Wording {
      title: "Hardness",
    }))

    (later, earlier) = each((5, 1), (1, 5))
    review.link(later, earlier)
    review.link(later, earlier)
    expect review.last_entry() == "Ann: Put I{later} after I{earlier}."
    expect review.inspection(later).comes_after == [earlier]
    expect review.remove(:inspection, 5, member: 1) fails e
      and e.message.starts_with("It comes before or after another inspection")
    review.reword(:inspection, 5, Wording { title: "Case hardness" }, member: 1)

    review.unlink(later, earlier)
    expect review.last_entry() == "Ann: Took away the link that put I{later} after I{earlier}."
    expect review.inspection(5).listed.may_remove

    review.begin(5)
    for member in 0..2 {
      expect review.reword(:inspection, 5, Wording { title: "Hardness" }, member: member) fails e
        and e.kind is :forbidden
      expect review.remove(:inspection, 5, member: member) fails e and e.kind is :forbidden
    }

    expect review.link(5, 1) fails e and e.message == "This inspection is already under way."
    review.link(1, 5)
  })
}

test "of two links that race to close a circle, just one is made" {
  play(() => {
    review = convene(["ann"])
    review.list(:inspection, ["Flow test", "Hardness"])
    statuses = race([
      review.chair().new_call(Server.order.link(review.id, 1, 2)),
      review.chair().new_call(Server.order.link(review.id, 2, 1)),
    ])
    expect statuses.sorted() == [200, 400]
    expect review.matrix().inspections.map(it => it.comes_after.size == 1)
      == statuses.map(it => it == 200)
  })
}

// ## Through the page

test "the chair links inspections on their screens, and is told of a circle" with test_tabs {
  play(() => {
    review = teardown_review()
    review.link(4, 3)
    tab = review.open(0, "/inspections/3")
    expect tab.texts(css(".stage .badge")) == ["Best next"] and tab.is_visible("Begin")
    tab.type("Inspection to put it after", "I4 Section the gear")
    tab.click("Put it after")
    expect tab.is_visible("That would make a circle of I3 and I4.")
    tab.type("Inspection to put it after", "I2 Teardown")
    tab.click("Put it after")
    expect tab.texts(css(".stage > *")) == ["Waiting", "It waits for I2."]
      and not tab.is_visible("Begin")

    member = review.open(1, "/inspections/3")
    expect member.texts(css(".earlier .tag, .earlier .badge")) == ["I2", "Best next"]
    expect member.texts(css(".later .tag, .later .badge")) == ["I4", "Waiting"]
    expect member.count(css(".earlier button, .later button")) == 0

    tab.click("Take away the link with I4")
    expect review.last_entry() == "Ann: Took away the link that put I4 after I3."
    tab.click("Take away the link with I2")
    expect review.last_entry() == "Ann: Took away the link that put I3 after I2."
    expect tab.texts(css(".stage > *")) == ["Ready"]
  })
}

test "the overview says what a recommendation clears the way for, and what that waits for"
    with test_tabs {
  play(() => {
    review = chained_review()
    tab = review.open(1)
    expect tab.texts(css(".recommendation h3 .tag, .pairs, .goal, .unaffected")) == [
      "I2",
      "Worth 4 of 6 pairs",
      "Clears the way for I4 Section the gear, which separates 4 pairs.",
      "Neither finding would rule anything out.",
    ]

    review.begin(2)
    tab.reload()
    expect tab.texts(css(".recommendation h3 .tag, .pairs, .goal"))
      == ["I1", "Separates 1 of 6 pairs"]
    expect tab.texts(css(".most-pairs .tag, .most-pairs p"))
      == ["I4", "4 of 6 pairs", "Waiting for I2 and I3"]

    review.find(2, :inconclusive)
    review.find(3, :negative)
    tab.reload()
    expect tab.texts(css(".recommendation h3 .tag, .pairs, .goal"))
      == ["I4", "Separates 2 of 3 pairs"]
    expect tab.count(css(".most-pairs")) == 0
  })
}

test "the overview names what's waiting, even when nothing is recommended" with test_tabs {
  play(() => {
    review = teardown_review()
    for earlier in [1, 2] { review.link(4, earlier) }
    tab = review.open(1)
    expect tab.is_visible("These 2 are worth the same, so any of them can come first.")

    for number in [1, 2, 3] { review.begin(number) }
    tab.reload()
    expect tab.texts(css(".under-way h3 .tag")) == ["I1", "I2", "I3"]
    expect tab.has_text(css(".next .empty"), "The board is waiting for a finding.")
    expect tab.texts(css(".most-pairs .tag, .waits")) == ["I4", "Waiting for I1 and I2"]
  })
}

test "the list and the matrix tell under way, waiting and ready apart" with test_tabs {
  play(() => {
    review = chained_review()
    review.list(:inspection, ["Hardness"])
    review.begin(2)
    expect review.open(1, "/predictions").texts(css("th .badge"))
      == ["Best next", "Under way", "Waiting", "Waiting", "Ready"]
    expect review.open(1, "/inspections").texts(css("tbody .tag, tbody .badge")).join(" ")
      == "I4 Waiting I3 Waiting I1 Best next I5 Ready I2 Under way"
  })
}

test "the chair is told what an inspection waits for, before entering its finding" with test_tabs {
  play(() => {
    review = chained_review()
    tab = review.open(0, "/inspections/4")
    tab.click("Enter finding")
    expect tab.has_text(css(".out-of-order"), "still waiting for I2 and I3.")
    tab.click("Positive")
    tab.click("Enter it and lock the votes")
    expect tab.texts(css(".ruled-out .tag")) == ["C3", "C4"]
    expect tab.count(css(".earlier select")) == 0
  })
}

test "an inspection that has a link can be reworded from its menu, but not removed" with test_tabs {
  play(() => {
    review = convene(["ann"])
    review.list(:inspection, ["Flow test", "Hardness"])
    review.link(2, 1)
    tab = review.open(0, "/inspections/1")
    tab.click("Change I1")
    expect tab.is_visible("Reword") and not tab.is_visible("Remove…")
  })
}

test "an inspection's screen names all that it waits for" with test_tabs {
  play(() => {
    review = blank_review()
    review.list(:inspection, ["Teardown"])
    for earlier in 1..=3 { review.link(4, earlier) }
    expect review.open(0, "/inspections/4").is_visible("It waits for I1, I2 and I3.")
  })
}
