// Concluding an investigation, and reopening it. A conclusion doesn't pick a cause, since that
// would let the chair rule out the others without the board.
import calls { Seen }
import server/backend { Tx, User }
import server/private_rows { Private }
import ../share/terms { Kind }
import ./access
import ./account
import ./brief
import ./listings { Item }
import ./matrix
import ./record
import ./rows { Conclusion, Reason }
import ./state { State }

pub data Concluded { summary: Text, author: Text, at: Moment }

export query get(user: User, db: State, id: Text) -> Concluded? {
  claim succeeds == brief.may_see(db, id, user)

  Conclusion { summary, author, at } = try access.viewer(db, user, id).conclusion(db)
  Concluded { summary, author: account.name_of(db, author), at }
}

// `survivors` are the causes that were still in question when the chair wrote the summary.
export mutation conclude(
  edit db: State,
  edit tx: Tx,
  id: Text,
  survivors: Seen<List<Item>>,
  summary: Reason,
) {
  viewer = access.permit(db, tx, id, :lead)
  if db.under_way(id).first() is some(number) {
    fail calls.invalid("{Kind.inspection.label(number)} is under way, so enter its finding first.")
  }

  causes = matrix.work_out(db, viewer).causes
  survivors.check_unchanged(causes.filter(cause => cause.survives).map(cause => cause.listed.item))
  db.conclusions.insert(id, Private(id, Conclusion { summary, author: tx.user_id, at: tx.now }))
  record.add(edit db, edit tx, id, :investigation, "Concluded the investigation: {summary}")
}

export mutation reopen(edit db: State, edit tx: Tx, id: Text, concluded_at: Seen<Moment>) {
  conclusion = access.permit(db, tx, id, :reopen).conclusion(db) else return
  concluded_at.check_unchanged(conclusion.at)
  db.conclusions.remove(id)
  record.add(edit db, edit tx, id, :investigation, "Reopened the investigation.")
}
