// Opening and describing an investigation, and the list of them.
import calls { Edit }
import server/backend { Staff, Tx, User }
import ./access
import ./access { Viewer }
import ./account
import ./record
import ./rows { Investigation, Wording }
import ./state { State }

pub data Summary { key id: Text, title: Text, opened_at: Moment, chair: Text, board_size: Int }

export query list(user: User, db: State) -> List<Summary> {
  access.all_viewers(db, user).map(viewer => summary(db, viewer))
}

fn summary(db: State, viewer: Viewer) -> Summary {
  investigation = viewer.investigation
  Summary {
    id: viewer.investigation_id,
    title: investigation.wording.title,
    opened_at: investigation.opened_at,
    chair: account.name_of(db, investigation.chair),
    board_size: investigation.board.size,
  }
}

// Returns the new investigation's id.
export mutation open(_: Staff, edit db: State, edit tx: Tx, wording: Wording) -> Text {
  id = tx.new_id()
  chair = copy tx.user_id
  board = Set.of([copy chair])
  db.investigations.insert(id, Investigation { wording, opened_at: tx.now, chair, board })
  record.add(edit db, edit tx, id, :investigation, "Opened “{wording.title}”.")
  id
}

// What each of an investigation's screens needs to know about it.
pub data Heading {
  wording: Wording,
  is_concluded: Bool,
  may_contribute: Bool,
  may_lead: Bool,
  may_reopen: Bool,
  may_change_board: Bool,
}

export query heading(user: User, db: State, id: Text) -> Heading {
  viewer = access.viewer(db, user, id)
  Heading {
    wording: viewer.investigation.wording,
    is_concluded: viewer.is_concluded,
    may_contribute: viewer.may(:contribute),
    may_lead: viewer.may(:lead),
    may_reopen: viewer.may(:reopen),
    may_change_board: viewer.may(:change_board),
  }
}

export mutation describe(edit db: State, edit tx: Tx, id: Text, change: Edit<Wording>) -> Wording {
  saved = access.permit(db, tx, id, :lead).investigation
  wording = change.over(saved.wording)
  if wording != saved.wording {
    db.investigations.put(id, Investigation { ..saved, wording })
    record.add(edit db, edit tx, id, :investigation, "Edited the description of “{wording.title}”.")
  }

  wording
}
