// What a change may do to the saved rows. Each function compares the State before a change with
// the State after it, and state.stet holds every change to all of them.
import server/saved_state { Tx }
import ./roles { Role }
import ./state { State }

pub fn only_staff_name_others(before: State, after: State, tx: Tx) -> Bool {
  tx.role >= Role.staff.rank()
    or after.names.all_changes(before.names, (id, _, _) => id == tx.user_id)
}

pub fn only_staff_open_investigations(before: State, after: State, tx: Tx) -> Bool {
  after.investigations.all_changes(before.investigations, (_, was, now) => {
    was is not none or (tx.role >= Role.staff.rank() and now?.chair == tx.user_id)
  })
}
