import test_tabs { css }
import server/scenarios
import ./account { signed_in }
import ./investigations
import ./main { play }
import ./races { race }
import ./review { blank_review, convene, one_cell_review }
import ./rows { Title }

with scenarios, test_tabs

test "a member lists, rewords and removes a cause, whose number isn't used again" {
  play(() => {
    review = convene(["ann", "bo"])
    tab = review.open(1, "/causes")
    for title in ["Oil loss", "Fatigue"] {
      tab.click("Add cause")
      tab.type("Possible cause", title)
      tab.click("Add to the list")
    }

    tab.click("Change C1")
    tab.click("Reword")
    tab.type("Possible cause", "Oil starvation")
    tab.click("Save")
    tab.click("Change C2")
    tab.click("Remove…")
    tab.click("Remove")
    expect review.last_entry() == "bo: Removed C2, “Fatigue”."

    review.list(:cause, ["Misalignment"])
    tab.reload()
    expect tab.texts(css("h3 > *")) == ["C1", "Oil starvation", "C3", "Misalignment"]
  })
}

test "the same cause isn't listed twice, however it's capitalized" {
  play(() => {
    review = convene(["ann"])
    review.list(:cause, ["Oil loss", "Fatigue"])
    review.list(:inspection, ["Oil loss"])
    tab = review.open(0, "/causes")
    tab.click("Add cause")
    tab.type("Possible cause", "OIL LOSS")
    tab.click("Add to the list")
    expect tab.is_visible("That's already listed, as C1.")

    expect review.reword(:cause, 2, Wording { title: "oil loss" }) fails e
      and e.message == "That's already listed, as C1."
  })
}

test "the same cause isn't listed twice by typing two spaces for one" {
  play(() => {
    review = convene(["ann"])
    review.list(:cause, ["Oil loss"])
    expect review.list(:cause, ["Oil  loss"]) fails e
      and e.message == "That's already listed, as C1."
  })
}

test "the same cause isn't listed twice by adding a control character" {
  play(() => {
    review = blank_review()
    title = each(Title("Oil loss\u{0}"), "Oil loss\u{1}", "Oil\u{7f} loss")
    expect review.list(:cause, [title]) fails e and e.message == "That's already listed, as C1."
    expect review.reword(:cause, 2, Wording { title }) fails e
      and e.message == "That's already listed, as C1."
  })
}

const nothing_to_see = "Enter a title that can be seen."

test "a title that's only a NUL is refused" {
  play(() => {
    expect blank_review().list(:cause, ["\u{0}"]) fails e and e.message == nothing_to_see
  })
}

test "a line break of any kind is still taken for a space" {
  play(() => {
    title = "Oil{each('\u{b}', '\u{c}', '\u{85}')}loss"
    expect one_cell_review(["ann"]).list(:cause, [title]) fails e
      and e.message == "That's already listed, as C1."
  })
}

// Titles are built from these. A reader sees the words and where they break, and nothing else.
type Word = oil | loss | oilloss

table Gap  | text: Str {
  space    | " "
  spaces   | "   "
  tab      | "\t"
  line     | "\r\n"
  no_break | "\u{a0}"
  thin     | "\u{2009} "
}

// What text that's pasted from a document brings with it.
table Unseen     | text: Str {
  nothing        | ""
  soft_hyphen    | "\u{ad}"
  zero_width     | "\u{200b}"
  direction_mark | "\u{200e}"
  word_joiner    | "\u{2060}"
  nul            | "\u{0}"
  delete         | "\u{7f}"
}

data Typed { word: Word, is_capitals: Bool, unseen: Unseen, gap: Gap }

type Typing = List<Typed> where 1 <= it.size <= 3

fn title_of(typing: Typing) -> Text {
  typing
    .map(it => {
      word = if it.is_capitals { it.word.name.upper_ascii() } else { Text(it.word.name) }
      "{word[..1]}{it.unseen.text}{word[1..]}{it.gap.text}{it.unseen.text}"
    })
    .join("")
}

test "two titles clash exactly when they have the same words" (
  kind: Kind,
  first: Typing,
  second: Typing,
) {
  play(() => {
    review = convene(["ann"])
    words = first.map(it => it.word)
    review.list(kind, [title_of(first), "Spare"])

    // Two that are drawn separately seldom have the same words.
    retyped = List.filled_by(words.size, i => Typed { ..second[i % second.size], word: words[i] })
    for typing in [retyped, copy second] {
      wording = Wording { title: title_of(typing) }
      if typing.map(it => it.word) == words {
        refusal = "That's already listed, as {kind.label(1)}."
        expect review.reword(kind, 2, wording) fails e
          and (e.kind, e.message) == (:invalid, refusal)
        expect review.list(kind, [wording.title]) fails e
          and (e.kind, e.message) == (:invalid, refusal)
      } else {
        review.reword(kind, 2, wording)
        review.remove(kind, 2)
        review.list(kind, [wording.title])
      }
    }
  })
}

// Each control character, apart from those that a browser draws as a space.
fn controls() -> List<Char> {
  all = List.filled_by(0xa0, code => Char.of(code) else never)
  all.filter(it => it is not (' '..='~' | '\t' | '\n' | '\r'))
}

test "no control character makes a title different, wherever it is" {
  play(() => {
    (review, kind) = (convene(["ann"]), each(Kind.cause, Kind.inspection))
    review.list(kind, ["Oil loss"])
    for control in controls() {
      for at in [0, 2, 3, 4, 8] {
        title = "{"Oil loss"[..at]}{control}{"Oil loss"[at..]}"
        expect review.list(kind, [title]) fails e
          and e.message == "That's already listed, as {kind.label(1)}."
      }
    }
  })
}

// Title's own test refuses a blank one, but takes a soft hyphen for something to see.
test "nothing is given a title that can't be seen" {
  play(() => {
    review = one_cell_review(["ann"])
    for unseen in controls().map(it => "{it}") + Unseen.all.map(it => Text(it.text)) {
      wording = Wording { title: "\u{ad}{unseen} {unseen}" }
      for kind in Kind.all {
        expect review.list(kind, [wording.title]) fails e and e.message == nothing_to_see
        expect review.reword(kind, 1, wording) fails e and e.message == nothing_to_see
      }

      expect review.describe(wording) fails e and e.message == nothing_to_see
      expect review.chair().send(Server.investigations.open(wording)) fails e
        and e.message == nothing_to_see
    }
  })
}

test "a listing's own title doesn't stand in the way of rewording it" {
  play(() => {
    review = convene(["ann"])
    review.list(:cause, ["Oil loss"])
    wording =
      each(Wording { title: "Oil loss", detail: "At the pinion" }, Wording { title: "Oil Loss" })
    review.reword(:cause, 1, wording)
    expect review.item(:cause, 1).wording == wording
  })
}

test "only its author or the chair changes a listing, and an admin needs a seat to add one" {
  play(() => {
    review = convene(["ann", "bo", "cy"])
    (id, wording) = (review.id, Wording { title: "Oil loss" })
    review.members[1].send(Server.listings.add(id, :cause, wording))
    removing = Server.listings.remove(id, review.seen(:cause, 1))

    expect not review.open(2, "/causes").is_visible("Change C1")
    refusal = "Only its author or the chair can change that."
    expect review.members[2].send(removing) fails e and e.message == refusal
    expect review.reword(:cause, 1, wording, member: 2) fails e and e.message == refusal
    expect signed_in("admin").send(Server.listings.add(id, :inspection, wording)) fails e
      and e.message == "Only the board's members can do that."

    review.chair().send(removing)
    expect review.members[1].send(removing) fails e and e.message == "C1 isn't on the list."
  })
}

test "a cause isn't removed from a screen that shows its old wording" {
  play(() => {
    review = convene(["ann"])
    review.list(:cause, ["Oil loss"])
    seen = review.seen(:cause, 1)
    review.reword(:cause, 1, Wording { title: "Fatigue" })
    expect review.chair().send(Server.listings.remove(review.id, seen)) fails e
      and e.code == "changed_elsewhere"
  })
}

test "an investigation has room for 50 causes and 50 inspections" {
  play(() => {
    review = convene(["ann"])
    for kind in Kind.all {
      for number in 1..=50 { review.list(kind, ["Number {number}"]) }
      expect review.list(kind, ["One more"]) fails e
        and e.message == "An investigation can have up to 50 {kind.name}s."
    }
  })
}

test "causes that are listed at the same time get their own numbers and titles" {
  play(() => {
    review = convene(["ann", "bo", "cy"])
    titles: [Str] = ["Oil loss", "Fatigue", "Oil loss"]
    statuses = race(List.filled_by(3, i => {
      adding = Server.listings.add(review.id, :cause, Wording { title: titles[i] })
      review.members[i].new_call(adding)
    }))

    expect statuses[1] == 200 and [statuses[0], statuses[2]].sorted() == [200, 400]
    items = review.matrix().causes.map(it => it.listed.item)
    expect items.map(it => it.number) == [1, 2]
    expect items.map(it => Text(it.wording.title)).sorted() == ["Fatigue", "Oil loss"]
  })
}

test "a title that's one long word wraps on a phone, on every screen" {
  play(() => {
    review = convene(["ann"])
    title = "W".repeat(120)
    review.describe(Wording { title })
    review.list(:cause, [title, "Fatigue"])
    review.list(:inspection, [title, "X".repeat(120), "M".repeat(120)])
    for cause, seats in ["+", "-"] { review.vote(cause + 1, 1, seats) }
    review.link(1, 2)
    review.begin(3)

    tab = review.open(0)
    tab.resize(390, 800)
    screens = ["", "/causes", "/inspections", "/inspections/1", "/predictions", "/board", "/record"]
    too_wide = (["/"] + screens.map(it => "/investigations/{review.id}{it}")).filter(address => {
      tab.visit(address)
      tab.overflows_horizontally(css("html"))
    })

    expect too_wide == []
  })
}
