import test_tabs { css }
import server/scenarios
import ./account { signed_in }
import ./main { play }
import ./races { race }
import ./review { convene }

with scenarios, test_tabs

test "a member lists, rewords and removes a cause, whose number isn't used again" {
  play(() => {
    review = convene(["ann", "bo"])
    tab = review.open(1, "/causes")
    for title in ["Oil loss", "Fatigue"] {
      tab.click("Add cause")
      tab.type("Possible cause", title)
      tab.click("Add to the list")
    }

    tab.click("Change C1")
    tab.click("Reword")
    tab.type("Possible cause", "Oil starvation")
    tab.click("Save")
    tab.click("Change C2")
    tab.click("Remove…")
    tab.click("Remove")
    expect review.last_entry() == "bo: Removed C2, “Fatigue”."

    review.list(:cause, ["Misalignment"])
    tab.reload()
    expect tab.texts(css("h3 > *")) == ["C1", "Oil starvation", "C3", "Misalignment"]
  })
}

test "only its author or the chair changes a listing, and an admin needs a seat to add one" {
  play(() => {
    review = convene(["ann", "bo", "cy"])
    (id, wording) = (review.id, Wording { title: "Oil loss" })
    review.members[1].send(Server.listings.add(id, :cause, wording))
    removing = Server.listings.remove(id, review.seen(:cause, 1))

    expect not review.open(2, "/causes").is_visible("Change C1")
    refusal = "Only its author or the chair can change that."
    expect review.members[2].send(removing) fails e and e.message == refusal
    expect review.reword(:cause, 1, wording, member: 2) fails e and e.message == refusal
    expect signed_in("admin").send(Server.listings.add(id, :inspection, wording)) fails e
      and e.message == "Only the board's members can do that."

    review.chair().send(removing)
    expect review.members[1].send(removing) fails e and e.message == "C1 isn't on the list."
  })
}

test "a cause isn't removed from a screen that shows its old wording" {
  play(() => {
    review = convene(["ann"])
    review.list(:cause, ["Oil loss"])
    seen = review.seen(:cause, 1)
    review.reword(:cause, 1, Wording { title: "Fatigue" })
    expect review.chair().send(Server.listings.remove(review.id, seen)) fails e
      and e.code == "changed_elsewhere"
  })
}

test "an investigation has room for 50 causes and 50 inspections" {
  play(() => {
    review = convene(["ann"])
    for kind in Kind.all {
      for number in 1..=50 { review.list(kind, ["Number {number}"]) }
      expect review.list(kind, ["One more"]) fails e
        and e.message == "An investigation can have up to 50 {kind.name}s."
    }
  })
}

test "causes that are listed at the same time get their own numbers and titles" {
  play(() => {
    review = convene(["ann", "bo", "cy"])
    titles: [Str] = ["Oil loss", "Fatigue", "Oil loss"]
    statuses = race(List.filled_by(3, i => {
      adding = Server.listings.add(review.id, :cause, Wording { title: titles[i] })
      review.members[i].new_call(adding)
    }))

    expect statuses[1] == 200 and [statuses[0], statuses[2]].sorted() == [200, 400]
    items = review.matrix().causes.map(it => it.listed.item)
    expect items.map(it => it.number) == [1, 2]
    expect items.map(it => Text(it.wording.title)).sorted() == ["Fatigue", "Oil loss"]
  })
}

test "a title that's one long word wraps on a phone, on every screen" {
  play(() => {
    review = convene(["ann"])
    title = "W".repeat(120)
    review.describe(Wording { title })
    review.list(:cause, [title, "Fatigue"])
    review.list(:inspection, [title, "X".repeat(120), "M".repeat(120)])
    for cause, seats in ["+", "-"] { review.vote(cause + 1, 1, seats) }
    review.link(1, 2)
    review.begin(3)

    tab = review.open(0)
    tab.resize(390, 800)
    screens = ["", "/causes", "/inspections", "/inspections/1", "/predictions", "/board", "/record"]
    too_wide = (["/"] + screens.map(it => "/investigations/{review.id}{it}")).filter(address => {
      tab.visit(address)
      tab.overflows_horizontally(css("html"))
    })

    expect too_wide == []
  })
}
