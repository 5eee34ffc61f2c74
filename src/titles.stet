// What a reader sees of a title. This isn't part of the type Title, since rows that are already
// saved have to open whatever their titles are.
import calls
import unicode

pub fn check_can_be_seen(title: Str) {
  if key(title, breaks: []).is_empty() { fail calls.invalid("Enter a title that can be seen.") }
}

// The controls that a browser draws as a space.
const spaces: [Char] = ['\t', '\n', '\r']

// A browser draws these as it does a NUL, but in pasted text they stand for a line's end.
const line_ends: [Char] = ['\u{b}', '\u{c}', '\u{85}']

pub fn are_alike(a: Str, b: Str) -> Bool {
  key(a, breaks: spaces) == key(b, breaks: spaces)
    or key(a, breaks: spaces + line_ends) == key(b, breaks: spaces + line_ends)
}

// The page draws any run of spaces as one, and some characters not at all. `breaks` are the
// controls that separate words.
fn key(title: Str, breaks: [Char]) -> Text {
  var visible = ""
  for character in title.chars {
    is_unseen = unicode.is_default_ignorable(character) or unicode.category(character) is :control
    if not is_unseen or breaks.has(character) { visible.push_char(character) }
  }

  unicode.name_key(unicode.words(visible).join(" "))
}
