// Casting and explaining a vote on what one cause predicts for one inspection.
import calls { Edit, Seen }
import server/backend { Tx, User }
import server/private_rows { Private }
import ../share/terms { Kind, Prediction }
import ./access
import ./access { Viewer }
import ./account
import ./brief
import ./listings { Item }
import ./record
import ./rows { Note, Vote }
import ./state { State, vote_key }

// What's being voted on, in the words that the voter read.
pub data Question { cause: Item, inspection: Item }

fn question(db: State, viewer: Viewer, cause: Int, inspection: Int) -> Question {
  Question {
    cause: listings.item(db, viewer, :cause, cause),
    inspection: listings.item(db, viewer, :inspection, inspection),
  }
}

// A prediction of none takes the vote back. `_follows` is the page's number for the member's last
// choice here, if that's still on its way. It only makes this call differ from the earlier ones:
// the page would take the same call from another button for a double press, and not send it.
export mutation cast(
  edit db: State,
  edit tx: Tx,
  id: Text,
  seen: Seen<Question>,
  prediction: Prediction?,
  _follows: Int? = none,
) {
  spec cause = seen.value.cause.number
  spec inspection = seen.value.inspection.number
  claim if succeeds {
    brief.vote_of(db, id, cause, inspection, tx.user_id) == prediction
  }

  claim db.votes.differs_only_at(old db.votes, (id, inspection, cause, tx.user_id))
  claim if succeeds and brief.vote_of(old db, id, cause, inspection, tx.user_id) != prediction {
    brief.is_quoted(old db, db, id, brief.reason_of(old db, id, cause, inspection, tx.user_id))
  }

  claim if succeeds and brief.vote_of(old db, id, cause, inspection, tx.user_id) == prediction {
    identical(db.votes, old db.votes)
  }

  (cause, inspection) = (seen.value.cause.number, seen.value.inspection.number)
  viewer = access.permit_voting(db, tx, id, inspection)
  seen.check_unchanged(question(db, viewer, cause, inspection))
  earlier = viewer.vote(db, cause, inspection, tx.user_id)
  if earlier?.prediction == prediction { return }

  key = vote_key(id, cause, inspection, tx.user_id)
  match prediction {
    some(chosen) => db.votes.put(key, Private(id, Vote { prediction: chosen, cast_at: tx.now }))
    none => db.votes.remove(key)
  }

  if earlier is some(was) {
    record.add(edit db, edit tx, id, :vote, second_thought(cause, inspection, was, prediction))
  }
}

fn subject(cause: Int, inspection: Int) -> Text {
  "{Kind.cause.label(cause)} for {Kind.inspection.label(inspection)}"
}

fn second_thought(cause: Int, inspection: Int, was: Vote, now: Prediction?) -> Text {
  claim was.reason.is_blank() or result.contains(was.reason)

  about = subject(cause, inspection)
  deed = match now {
    some(chosen) => "Changed their vote on {about} from {was.prediction.name} to {chosen.name}."
    none => "Took back their vote of {was.prediction.name} on {about}."
  }

  if was.reason.is_blank() { deed } else { "{deed} Their reason had been: {was.reason}" }
}

// `seen_vote` is the vote that the reason was written for.
export mutation explain(
  edit db: State,
  edit tx: Tx,
  id: Text,
  cause: Int,
  inspection: Int,
  seen_vote: Seen<Prediction>,
  change: Edit<Note>,
) -> Note {
  claim if succeeds {
    brief.vote_of(old db, id, cause, inspection, tx.user_id) == some(seen_vote.value)
      and brief.vote_of(db, id, cause, inspection, tx.user_id) == some(seen_vote.value)
      and brief.time_of(db, id, cause, inspection, tx.user_id)
        == brief.time_of(old db, id, cause, inspection, tx.user_id)
  }

  claim db.votes.differs_only_at(old db.votes, (id, inspection, cause, tx.user_id))

  spec was = brief.reason_of(old db, id, cause, inspection, (old tx).user_id)
  claim if succeeds and brief.reason_of(db, id, cause, inspection, tx.user_id) != was {
    brief.is_quoted(old db, db, id, was)
  }

  viewer = access.permit_voting(db, tx, id, inspection)
  vote = viewer.vote(db, cause, inspection, tx.user_id)
    else fail calls.invalid("Vote first, and then give your reason.")
  seen_vote.check_unchanged(vote.prediction, message: "Your vote has changed since you wrote that.")
  reason = change.over(vote.reason)
  db.votes.put(vote_key(id, cause, inspection, tx.user_id), Private(id, Vote { ..vote, reason }))
  if reason != vote.reason and not vote.reason.is_blank() {
    record.add(edit db, edit tx, id, :vote, lost_reason(cause, inspection, vote.reason, reason))
  }

  reason
}

fn lost_reason(cause: Int, inspection: Int, was: Str, now: Str) -> Text {
  claim result.contains(was)

  deed = if now.is_blank() { "Cleared" } else { "Reworded" }
  "{deed} their reason on {subject(cause, inspection)}. It had been: {was}"
}

// One member's vote, if they've cast one.
pub data Ballot {
  key voter_id: Text,
  voter: Text,
  is_mine: Bool,
  prediction: Prediction?,
  reason: Note,
  cast_at: Moment?,
}

export query ballots(user: User, db: State, id: Text, cause: Int, inspection: Int) -> List<Ballot> {
  claim succeeds == brief.may_see(db, id, user)
  claim if succeeds {
    result.map(it => it.voter_id) == brief.board_for(db, id, inspection)
      and result.map(it => it.prediction) == brief.seats(db, id, cause, inspection)
  }

  viewer = access.viewer(db, user, id)
  viewer.voters(db, inspection).map(voter => {
    vote = viewer.vote(db, cause, inspection, voter)
    Ballot {
      voter_id: voter,
      voter: account.name_of(db, voter),
      is_mine: voter == user.id,
      prediction: vote?.prediction,
      reason: vote?.reason else "",
      cast_at: vote?.cast_at,
    }
  })
}
