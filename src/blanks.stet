// "Neither on the rest": one press that casts the votes a member owes on a cause or an inspection.
import calls { Seen }
import server/backend { Tx }
import server/private_rows { Private }
import ../share/terms { Kind, blanks_changed }
import ./access
import ./access { Viewer }
import ./listings { Item }
import ./matrix
import ./rows { Vote }
import ./state { State }

// The predictions in one cause's row, or one inspection's column, that need a member's vote, in the
// words that they read. There's one for each of `others`, which are of the other kind.
pub data Blanks { subject: Item, others: List<Item> }

fn blanks_of(db: State, viewer: Viewer, kind: Kind, number: Int) -> Blanks {
  proved require viewer.is_up_to_date(db)

  subject = listings.item(db, viewer, kind, number)
  owed = matrix.work_out(db, viewer).inspections
    .flat_map(it => it.cells.filter(cell => cell.needs_my_vote))
  others = match kind {
    :cause => owed
      .filter(cell => cell.cause == number)
      .map(cell => listings.item(db, viewer, :inspection, cell.inspection))
    :inspection => owed
      .filter(cell => cell.inspection == number)
      .map(cell => listings.item(db, viewer, :cause, cell.cause))
  }

  Blanks { subject, others }
}

export mutation vote_neither(edit db: State, edit tx: Tx, id: Text, seen: Seen<Blanks>) {
  Item { kind, number, .. } = seen.value.subject
  viewer = match kind {
    :cause => access.permit(db, tx, id, :contribute)
    :inspection => access.permit_voting(db, tx, id, number)
  }

  seen.check_unchanged(blanks_of(db, viewer, kind, number), message: blanks_changed)
  for other in seen.value.others {
    (cause, inspection) = if kind is :cause {
      (number, other.number)
    } else {
      (other.number, number)
    }

    vote = Vote { prediction: :neither, cast_at: tx.now }
    db.votes.put((id, inspection, cause, tx.user_id), Private(id, vote))
  }
}
