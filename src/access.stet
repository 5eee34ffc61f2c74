// Who may see and do what. Queries and mutations ask these functions, and don't test the user
// themselves.
import server/backend { User }
import ./roles { Role }
import ./rows { Investigation }
import ./state { State }

// Someone who may see an investigation. Only this module can make one, so code that's given one
// knows that the check was made.
pub check Viewer {
  pub readonly user_id: Text,
  pub readonly investigation_id: Text,
  pub readonly investigation: Investigation,
}

fn find_viewer(db: State, user: User, investigation_id: Str) -> Viewer? {
  investigation = try db.investigations.get(investigation_id)
  is_admin = user.role >= Role.admin.rank()
  if not investigation.board.has(user.id) and not is_admin { return none }
  Viewer { user_id: user.id, investigation_id, investigation }
}

// A Viewer for each investigation that the user may see, newest first.
pub fn all_viewers(db: State, user: User) -> List<Viewer> {
  db.investigations.all().reversed().keys().filter_map(id => find_viewer(db, user, id))
}
