// The board's terms, which the server and the page both use.

// Causes and inspections are listed in the same way. A letter is part of each saved row's key.
pub table Kind | letter: Str {
  cause        | "C"
  inspection   | "I"
}

pub fn Kind.label(self, number: Int) -> Text { "{@letter}{number}" }
