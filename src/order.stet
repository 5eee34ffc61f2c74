// Putting one inspection after another, so that it can't spoil what the other has yet to look at.
import calls
import server/backend { Tx }
import ../share/terms { Kind }
import ./access
import ./links
import ./record
import ./rows { Link }
import ./state { State }

export mutation link(edit db: State, edit tx: Tx, id: Text, later: Int, earlier: Int) {
  viewer = access.permit(db, tx, id, :lead)
  for number in [later, earlier] { _ = viewer.listing(db, :inspection, number) }
  viewer.check_stage_allows(db, later, :put_after)

  (so_far, added) = (db.order(id), Link { later, earlier })
  if so_far.has(added) { return }
  order = so_far + [added]
  circle = links.in_circles(order)
  if not circle.is_empty() {
    fail calls.invalid("That would make a circle of {Kind.inspection.labels(circle)}.")
  }

  db.orders.put(id, order)
  record.add(edit db, edit tx, id, :inspection, "Put {in_words(added)}.")
}

export mutation unlink(edit db: State, edit tx: Tx, id: Text, later: Int, earlier: Int) {
  _ = access.permit(db, tx, id, :lead)
  (so_far, removed) = (db.order(id), Link { later, earlier })
  if not so_far.has(removed) { return }
  order = so_far.filter(it => it != removed)
  proof links.fewer_make_no_circle(so_far, order)
  db.orders.put(id, order)
  record.add(edit db, edit tx, id, :inspection, "Took away the link that put {in_words(removed)}.")
}

fn in_words(it: Link) -> Text {
  "{Kind.inspection.label(it.later)} after {Kind.inspection.label(it.earlier)}"
}
