import test_tabs
import server/scenarios
import ../share/terms { Kind }
import ./investigations
import ./main { play }
import ./review { convene, one_cell_review }
import ./rows { Wording }

with scenarios, test_tabs

test "the same cause isn't listed twice, however it's capitalized" {
  play(() => {
    review = convene(["ann"])
    review.list(:cause, ["Oil loss", "Fatigue"])
    review.list(:inspection, ["Oil loss"])
    tab = review.open(0, "/causes")
    tab.click("Add cause")
    tab.type("Possible cause", "OIL LOSS")
    tab.click("Add to the list")
    expect tab.is_visible("That's already listed, as C1.")

    expect review.reword(:cause, 2, Wording { title: "oil loss" }) fails e
      and e.message == "That's already listed, as C1."
  })
}

test "two spaces, or a line break of any kind, are taken for one space" {
  play(() => {
    title = "Oil{each("  ", "\u{b}", "\u{c}", "\u{85}")}loss"
    expect one_cell_review(["ann"]).list(:cause, [title]) fails e
      and e.message == "That's already listed, as C1."
  })
}

// Titles are built from these. A reader sees the words and where they break, and nothing else.
type Word = oil | loss | oilloss

table Gap  | text: Str {
  space    | " "
  spaces   | "   "
  tab      | "\t"
  line     | "\r\n"
  no_break | "\u{a0}"
  thin     | "\u{2009} "
}

// What text that's pasted from a document brings with it.
table Unseen     | text: Str {
  nothing        | ""
  soft_hyphen    | "\u{ad}"
  zero_width     | "\u{200b}"
  direction_mark | "\u{200e}"
  word_joiner    | "\u{2060}"
  nul            | "\u{0}"
  delete         | "\u{7f}"
}

data Typed { word: Word, is_capitals: Bool, unseen: Unseen, gap: Gap }

type Typing = List<Typed> where 1 <= it.size <= 3

fn title_of(typing: Typing) -> Text {
  typing
    .map(it => {
      word = if it.is_capitals { it.word.name.upper_ascii() } else { Text(it.word.name) }
      "{word[..1]}{it.unseen.text}{word[1..]}{it.gap.text}{it.unseen.text}"
    })
    .join("")
}

test "two titles clash exactly when they have the same words" (
  kind: Kind,
  first: Typing,
  second: Typing,
) {
  play(() => {
    review = convene(["ann"])
    words = first.map(it => it.word)
    review.list(kind, [title_of(first), "Spare"])

    // Two that are drawn separately seldom have the same words.
    retyped = List.filled_by(words.size, i => Typed { ..second[i % second.size], word: words[i] })
    for typing in [retyped, copy second] {
      wording = Wording { title: title_of(typing) }
      if typing.map(it => it.word) == words {
        refusal = "That's already listed, as {kind.label(1)}."
        expect review.reword(kind, 2, wording) fails e
          and (e.kind, e.message) == (:invalid, refusal)
        expect review.list(kind, [wording.title]) fails e
          and (e.kind, e.message) == (:invalid, refusal)
      } else {
        review.reword(kind, 2, wording)
        review.remove(kind, 2)
        review.list(kind, [wording.title])
      }
    }
  })
}

// Each control character, apart from those that a browser draws as a space.
fn controls() -> List<Char> {
  all = List.filled_by(0xa0, code => Char.of(code) else never)
  all.filter(it => it is not (' '..='~' | '\t' | '\n' | '\r'))
}

test "no control character makes a title different, wherever it is" {
  play(() => {
    (review, kind) = (convene(["ann"]), each(Kind.cause, Kind.inspection))
    review.list(kind, ["Oil loss", "Spare"])
    refusal = "That's already listed, as {kind.label(1)}."
    for control in controls() {
      for at in [0, 2, 3, 4, 8] {
        title = "{"Oil loss"[..at]}{control}{"Oil loss"[at..]}"
        expect review.list(kind, [title]) fails e and e.message == refusal
        expect review.reword(kind, 2, Wording { title }) fails e and e.message == refusal
      }
    }
  })
}

// Title's own test refuses a blank one, but takes a soft hyphen for something to see.
test "nothing is given a title that can't be seen" {
  play(() => {
    (review, nothing_to_see) = (one_cell_review(["ann"]), "Enter a title that can be seen.")
    unseen = controls().map(it => "{it}") + Unseen.all.map(it => Text(it.text))
    for title in unseen.map(it => "\u{ad}{it} {it}") + ["\u{0}"] {
      wording = Wording { title }
      for kind in Kind.all {
        expect review.list(kind, [wording.title]) fails e and e.message == nothing_to_see
        expect review.reword(kind, 1, wording) fails e and e.message == nothing_to_see
      }

      expect review.describe(wording) fails e and e.message == nothing_to_see
      expect review.chair().send(Server.investigations.open(wording)) fails e
        and e.message == nothing_to_see
    }
  })
}

test "a listing's own title doesn't stand in the way of rewording it" {
  play(() => {
    review = convene(["ann"])
    review.list(:cause, ["Oil loss"])
    wording =
      each(Wording { title: "Oil loss", detail: "At the pinion" }, Wording { title: "Oil Loss" })
    review.reword(:cause, 1, wording)
    expect review.item(:cause, 1).wording == wording
  })
}
