// Opening and describing an investigation, and the list of them.
import calls { Edit }
import server/backend { Staff, Tx, User }
import ./access
import ./access { Viewer }
import ./account
import ./brief
import ./matrix
import ./record
import ./rows { Investigation, Wording }
import ./state { State }
import ./titles

pub data Summary {
  key id: Text,
  title: Text,
  opened_at: Moment,
  chair: Text,
  board_size: Int,
  is_concluded: Bool,
  causes: Int,
  surviving: Int,
  next_inspections: List<Text>,  // The titles of those that are recommended.
  votes_owed: Int,
  wants_my_approval: Bool,
}

// Those that are still open come first.
export query list(user: User, db: State) -> List<Summary> {
  claim if succeeds {
    every it in result { brief.may_see(db, it.id, user) }
  }

  access.all_viewers(db, user).map(viewer => summary(db, viewer)).sorted_by(it => it.is_concluded)
}

fn summary(db: State, viewer: Viewer) -> Summary {
  proved require viewer.is_up_to_date(db)

  (investigation, worked_out) = (viewer.investigation, matrix.work_out(db, viewer))
  recommended = worked_out.inspections.filter(it => it.is_recommended)
  Summary {
    id: viewer.investigation_id,
    title: investigation.wording.title,
    opened_at: investigation.opened_at,
    chair: account.name_of(db, investigation.chair),
    board_size: investigation.board.size,
    is_concluded: viewer.is_concluded,
    causes: worked_out.causes.size,
    surviving: worked_out.causes.count(cause => cause.survives),
    next_inspections: recommended.map(it => it.listed.item.wording.title),
    votes_owed: worked_out.votes_owed(db, viewer, viewer.user_id),
    wants_my_approval: viewer.may(:approve)
      and db.board_requests.get(viewer.investigation_id) is some(request)
      and not request.approvals.has(viewer.user_id),
  }
}

// Returns the new investigation's id.
export mutation open(_: Staff, edit db: State, edit tx: Tx, wording: Wording) -> Text {
  titles.check_can_be_seen(wording.title)
  id = tx.new_id()
  chair = copy tx.user_id
  board = Set.of([copy chair])
  db.investigations.insert(id, Investigation { wording, opened_at: tx.now, chair, board })
  record.add(edit db, edit tx, id, :investigation, "Opened “{wording.title}”.")
  id
}

// What each of an investigation's screens needs to know about it.
pub data Heading {
  wording: Wording,
  is_concluded: Bool,
  board_size: Int,
  may_contribute: Bool,
  may_lead: Bool,
  may_reopen: Bool,
  may_change_board: Bool,
}

export query heading(user: User, db: State, id: Text) -> Heading {
  claim succeeds == brief.may_see(db, id, user)

  viewer = access.viewer(db, user, id)
  Heading {
    wording: viewer.investigation.wording,
    is_concluded: viewer.is_concluded,
    board_size: viewer.investigation.board.size,
    may_contribute: viewer.may(:contribute),
    may_lead: viewer.may(:lead),
    may_reopen: viewer.may(:reopen),
    may_change_board: viewer.may(:change_board),
  }
}

export mutation describe(edit db: State, edit tx: Tx, id: Text, change: Edit<Wording>) -> Wording {
  saved = access.permit(db, tx, id, :lead).investigation
  wording = change.over(saved.wording)
  if wording != saved.wording {
    titles.check_can_be_seen(wording.title)
    db.investigations.put(id, Investigation { ..saved, wording })
    record.add(edit db, edit tx, id, :investigation, edit_in_words(saved.wording, wording))
  }

  wording
}

fn edit_in_words(was: Wording, now: Wording) -> Text {
  claim now.title == was.title or result.contains(was.title)
  claim now.detail == was.detail or was.detail.is_blank() or result.contains(was.detail)

  var text = "Edited the description of “{now.title}”."
  if now.title != was.title { text.add(" The title had been “{was.title}”.") }
  if now.detail != was.detail and not was.detail.is_blank() {
    text.add(" The description had been: {was.detail}")
  }

  text
}
