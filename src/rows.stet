// The rows that the server saves. state.stet puts them in tables.
import ../share/terms { Outcome, Prediction }

// A form shows the message that follows each `where`.
pub type UserName = Text
  where not it.is_blank() and it.char_count() <= 100, "Enter a name of up to 100 characters."

pub type Title = Text
  where not it.is_blank() and it.char_count() <= 120, "Enter a title of up to 120 characters."

pub type Note = Text where it.char_count() <= 4_000, "Keep this to 4,000 characters."

pub type Reason = Text
  where not it.is_blank() and it.char_count() <= 4_000, "Say why, in up to 4,000 characters."

// What an investigation, a cause or an inspection says.
pub data Wording { title: Title, detail: Note = "" }

// The ids of a board's members.
pub type Board = Set<Text>

pub data Investigation { wording: Wording, opened_at: Moment, chair: Text, board: Board }
  where board.has(chair)

pub type BoardChange = seat(people: Set<Text>) | unseat(member: Text)

// A change that's waiting for the board's approval. Asking for it again gives it another `id`.
pub data BoardRequest { id: Text, asker: Text, change: BoardChange, approvals: Set<Text> }

// A cause or an inspection.
pub data Listing { wording: Wording, author: Text }

pub data Vote { prediction: Prediction, cast_at: Moment, reason: Note = "" }

// Two inspections' numbers. The later one comes after the earlier.
pub data Link { later: Int, earlier: Int }

pub data Beginning { author: Text, at: Moment }

// What an inspection found, or a correction of that.
pub data Finding { outcome: Outcome, note: Note, author: Text, at: Moment }

pub data Conclusion { summary: Reason, author: Text, at: Moment }

pub type Topic = investigation | board | cause | inspection | vote | finding

// A line of the record. It's saved as a sentence, so that it keeps the wording of the day.
pub data Entry { at: Moment, author: Text, topic: Topic, text: Text }
