// Setting aside an inspection that can't be made, so that it's no longer recommended.
import calls { Seen }
import server/backend { Tx }
import ../share/terms { Kind }
import ./access
import ./listings { Item }
import ./record
import ./rows { Reason }
import ./state { State }

export mutation add(edit db: State, edit tx: Tx, id: Text, seen: Seen<Item>, reason: Reason) {
  number = seen.value.number
  viewer = access.permit(db, tx, id, :lead)
  seen.check_unchanged(listings.item(db, viewer, :inspection, number))
  viewer.check_stage_allows(db, number, :set_aside)

  db.set_aside.put((id, number), reason)
  record.add(
    edit db,
    edit tx,
    id,
    :inspection,
    "Set {Kind.inspection.label(number)} aside: {reason}",
  )
}

export mutation bring_back(edit db: State, edit tx: Tx, id: Text, number: Int) {
  if access.permit(db, tx, id, :lead).why_set_aside(db, number) is none { return }
  db.set_aside.remove((id, number))
  record.add(edit db, edit tx, id, :inspection, "Brought {Kind.inspection.label(number)} back.")
}
