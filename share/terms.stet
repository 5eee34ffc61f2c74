// The board's terms, which the server and the page both use.

// Causes and inspections are listed in the same way. A letter is part of each saved row's key.
pub table Kind | letter: Str {
  cause        | "C"
  inspection   | "I"
}

pub fn Kind.label(self, number: Int) -> Text { "{@letter}{number}" }

// As in "I2, I3 and I4".
pub fn Kind.labels(self, numbers: [Int]) -> Text {
  all = numbers.map(number => @label(number))
  if all.size < 2 { return all.join("") }
  "{all[..all.size - 1].join(", ")} and {all[all.size - 1]}"
}

// What a cause predicts that an inspection will find.
pub table Prediction | label: Str | sign: Str {
  positive           | "Positive" | "+"
  negative           | "Negative" | "−"
  neither            | "Neither"  | "○"
}

// What an inspection found.
pub table Outcome | label: Str {
  positive        | "Positive"
  negative        | "Negative"
  inconclusive    | "Inconclusive"
}

// Where the board stands on what one cause predicts for one inspection.
pub type Standing = agreed(Prediction) | disputed | awaiting_votes

// Why "Neither on the rest" was refused.
pub const blanks_changed = "Nothing was cast, since the predictions that you had left, or their wording, have changed. Look them over, and press again."
