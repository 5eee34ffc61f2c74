// Listing, rewording and removing an investigation's causes and inspections.
import calls { Edit, Seen }
import server/backend { Tx }
import ../share/terms { Kind }
import ./access
import ./access { Viewer }
import ./account
import ./brief
import ./record
import ./rows { Listing, Topic, Wording }
import ./state { State }
import ./titles

// Each cause is voted on for each inspection, so this keeps the matrix to 2,500 predictions.
const most_of_a_kind = 50

// A cause or an inspection as someone saw it. The page sends this back with a decision, which is
// refused if the wording has changed since.
pub data Item { kind: Kind, number: Int, wording: Wording }

pub fn item(db: State, viewer: Viewer, kind: Kind, number: Int) -> Item {
  Item { kind, number, wording: viewer.listing(db, kind, number).wording }
}

pub data Listed { item: Item, author: Text, may_change: Bool, may_remove: Bool }

pub fn all_of(db: State, viewer: Viewer, kind: Kind) -> List<Listed> {
  claim brief.are_all_listed(db, viewer.investigation_id, kind, result.map(it => it.item.number))

  viewer.listings(db, kind).map((number, listing) => Listed {
    item: Item { kind, number, wording: listing.wording },
    author: account.name_of(db, listing.author),
    may_change: viewer.rewording_refusal(db, kind, number) is none,
    may_remove: viewer.removal_refusal(db, kind, number) is none,
  })
}

export mutation add(edit db: State, edit tx: Tx, id: Text, kind: Kind, wording: Wording) {
  viewer = access.permit(db, tx, id, :contribute)
  if viewer.listings(db, kind).size >= most_of_a_kind {
    fail calls.invalid("An investigation can have up to {most_of_a_kind} {kind.name}s.")
  }

  number = (db.last_numbers.get((id, kind.letter)) else 0) + 1
  titles.check_can_be_seen(wording.title)
  check_title_is_free(db, viewer, Item { kind, number, wording })
  db.last_numbers.put((id, kind.letter), number)
  db.listings.insert((id, kind.letter, number), Listing { wording, author: tx.user_id })
  record.add(edit db, edit tx, id, topic(kind), "Listed {kind.label(number)}, “{wording.title}”.")
}

export mutation reword(
  edit db: State,
  edit tx: Tx,
  id: Text,
  kind: Kind,
  number: Int,
  change: Edit<Wording>,
) -> Wording {
  viewer = access.permit(db, tx, id, :contribute)
  saved = viewer.listing_to_change(db, kind, number)
  wording = change.over(saved.wording)
  if wording == saved.wording { return wording }

  titles.check_can_be_seen(wording.title)
  check_title_is_free(db, viewer, Item { kind, number, wording })
  db.listings.put((id, kind.letter, number), Listing { ..saved, wording })
  record.add(edit db, edit tx, id, topic(kind), "Reworded {kind.label(number)}, “{wording.title}”.")
  wording
}

export mutation remove(edit db: State, edit tx: Tx, id: Text, seen: Seen<Item>) {
  Item { kind, number, .. } = seen.value
  viewer = access.permit(db, tx, id, :contribute)
  saved = viewer.listing(db, kind, number)
  if viewer.removal_refusal(db, kind, number) is some(reason) { fail calls.forbidden(reason) }
  seen.check_unchanged(Item { kind, number, wording: saved.wording })
  db.listings.remove((id, kind.letter, number))
  record.add(
    edit db,
    edit tx,
    id,
    topic(kind),
    "Removed {kind.label(number)}, “{saved.wording.title}”.",
  )
}

// A cause that was listed twice would count twice in each inspection's pairs.
fn check_title_is_free(db: State, viewer: Viewer, item: Item) {
  for number, listing in viewer.listings(db, item.kind) {
    if number != item.number and titles.are_alike(listing.wording.title, item.wording.title) {
      fail calls.invalid("That's already listed, as {item.kind.label(number)}.")
    }
  }
}

table topic(kind: Kind) -> Topic {
  :cause      => :cause
  :inspection => :inspection
}
