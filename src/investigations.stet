// Opening an investigation, and the list of them.
import server/backend { Staff, Tx, User }
import ./access
import ./access { Viewer }
import ./account
import ./rows { Investigation, Wording }
import ./state { State }

pub data Summary { key id: Text, title: Text, opened_at: Moment, chair: Text, board_size: Int }

export query list(user: User, db: State) -> List<Summary> {
  access.all_viewers(db, user).map(viewer => summary(db, viewer))
}

fn summary(db: State, viewer: Viewer) -> Summary {
  investigation = viewer.investigation
  Summary {
    id: viewer.investigation_id,
    title: investigation.wording.title,
    opened_at: investigation.opened_at,
    chair: account.name_of(db, investigation.chair),
    board_size: investigation.board.size,
  }
}

// Returns the new investigation's id.
export mutation open(staff: Staff, edit db: State, edit tx: Tx, wording: Wording) -> Text {
  id = tx.new_id()
  board = Set.of([copy staff.id])
  db.investigations.insert(id, Investigation { wording, opened_at: tx.now, chair: staff.id, board })
  id
}
