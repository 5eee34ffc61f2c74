// Where an inspection stands, and what each stage allows. Viewer.stage, in access.stet, reads it
// from the saved rows.
import ../share/terms { Outcome }

// One that's pending is still to be done.
pub type Stage = pending | under_way | set_aside | found(Outcome)

// What can be done to an inspection. To `change` it is to reword or remove it.
pub type Deed = vote | change | put_after | begin | enter_finding | set_aside

// Why the stage doesn't allow the deed, or none if it does. The first row that matches wins.
pub table refusal(stage: Stage, deed: Deed) -> Text? {
  :pending   | _              => none
  :set_aside | :set_aside     => none  // This gives it a new reason.
  :set_aside | :vote          => "This inspection has been set aside."
  :set_aside | :change        => bring_back_before("changing it")
  :set_aside | :put_after     => bring_back_before("putting it after another")
  :set_aside | :begin         => bring_back_before("beginning it")
  :set_aside | :enter_finding => bring_back_before("entering its finding")
  :under_way | :enter_finding => none
  :under_way | :vote          => "This inspection is under way, so its votes are locked."
  :under_way | :change        => "It's under way, so it has to stay as it is."
  :under_way | _              => "This inspection is already under way."
  :found(_)  | :vote          => "The finding is in, so the votes on this inspection are locked."
  :found(_)  | :change        => "Its finding is in, so it has to stay as it is."
  :found(_)  | _              => "This inspection's finding is already in."
}

fn bring_back_before(doing: Str) -> Text { "Bring this inspection back before {doing}." }
