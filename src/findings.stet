// Entering what an inspection found, which locks its votes unless beginning it did, and correcting
// that.
import calls { Seen }
import server/backend { Tx }
import server/private_rows { Private }
import ../share/terms { Kind, Outcome }
import ./access
import ./brief
import ./listings { Item }
import ./record
import ./rows { Finding, Note, Reason }
import ./state { State }

// A finding is a fact, so it isn't refused because votes have come in since the chair looked. That
// would keep the votes open after the answer was known. Nor is it refused for being out of order.
export mutation enter(
  edit db: State,
  edit tx: Tx,
  id: Text,
  seen: Seen<Item>,
  outcome: Outcome,
  note: Note,
) {
  claim if succeeds { brief.was_found(db, id, seen.value.number, outcome) }
  claim if succeeds {
    brief.board_for(db, id, seen.value.number) == brief.board_for(old db, id, seen.value.number)
  }

  number = seen.value.number
  viewer = access.permit(db, tx, id, :lead)
  seen.check_unchanged(listings.item(db, viewer, :inspection, number))
  viewer.check_stage_allows(db, number, :enter_finding)

  was_begun = db.is_locked(id, number)
  text = entered(number, outcome, was_begun, db.waits_for(id, number))
  add(edit db, tx, id, number, outcome, note)
  if not was_begun {
    db.locks.insert((id, number), copy viewer.investigation.board)
  }

  record.add(edit db, edit tx, id, :finding, text)
}

fn entered(number: Int, outcome: Outcome, was_begun: Bool, waits_for: [Int]) -> Text {
  deed = "Entered the finding of {Kind.inspection.label(number)} as {outcome.name}"
  if was_begun { return "{deed}." }
  if waits_for.is_empty() { return "{deed}, which locked its votes." }
  "{deed}, which locked its votes. It was waiting for {Kind.inspection.labels(waits_for)}."
}

// `seen_count` is how many entries the chair saw for this finding, with earlier corrections.
export mutation correct(
  edit db: State,
  edit tx: Tx,
  id: Text,
  number: Int,
  seen_count: Seen<Int>,
  outcome: Outcome,
  reason: Reason,
) {
  claim if succeeds { brief.was_found(db, id, number, outcome) }

  earlier = access.permit(db, tx, id, :lead).findings(db, number)
  label = Kind.inspection.label(number)
  if earlier.is_empty() or not db.is_locked(id, number) {
    fail calls.invalid("{label} has no finding to correct.")
  }

  seen_count.check_unchanged(earlier.size)

  add(edit db, tx, id, number, outcome, reason)
  record.add(
    edit db,
    edit tx,
    id,
    :finding,
    "Corrected the finding of {label} to {outcome.name}: {reason}",
  )
}

fn add(edit db: State, tx: Tx, id: Str, number: Int, outcome: Outcome, note: Note) {
  finding = Finding { outcome, note, author: tx.user_id, at: tx.now }
  stored = Private(id, finding)

  // The rule that a finding is signed needs this.
  prove stored.read(private_rows.read_as(id)) is some(it)
    and it.author == tx.user_id
    and it.at == tx.now
  db.findings.insert((id, number, db.next_entry(id, number)), stored)
}
