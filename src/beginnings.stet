// Beginning an inspection, which locks its votes and its board before anyone can know the answer.
import calls { Seen }
import server/backend { Tx }
import ../share/terms { Kind }
import ./access
import ./access { Viewer }
import ./listings { Item }
import ./matrix
import ./matrix { Split }
import ./record
import ./rows { Beginning }
import ./state { State }

// What the chair goes by in deciding to begin. A lock is for good, and unlike a finding it can
// wait, so it's refused if any of this has changed since they looked.
pub data Preview { item: Item, split: Split, missing_votes: Int }

export mutation begin(edit db: State, edit tx: Tx, id: Text, seen: Seen<Preview>) {
  number = seen.value.item.number
  viewer = access.permit(db, tx, id, :lead)
  item = listings.item(db, viewer, :inspection, number)
  viewer.check_stage_allows(db, number, :begin)
  waits_for = db.waits_for(id, number)
  if not waits_for.is_empty() {
    fail calls.invalid("This inspection is waiting for {Kind.inspection.labels(waits_for)}.")
  }

  seen.check_unchanged(preview(db, viewer, item))
  db.beginnings.insert((id, number), Beginning { author: tx.user_id, at: tx.now })
  db.locks.insert((id, number), copy viewer.investigation.board)
  text = "Began {Kind.inspection.label(number)}, which locked its votes."
  record.add(edit db, edit tx, id, :inspection, text)
}

fn preview(db: State, viewer: Viewer, item: Item) -> Preview {
  proved require viewer.is_up_to_date(db)

  shown = matrix.work_out(db, viewer).inspections.first_where(it => it.number == item.number)
    else panic("the matrix has each inspection that's listed")
  Preview { item, split: shown.split, missing_votes: shown.missing_votes }
}
