// "Neither on the rest": one press that casts the votes a member owes on a cause or an inspection.
import calls { Seen }
import server/backend { Tx }
import server/private_rows { Private }
import ../share/terms { Kind, blanks_changed }
import ./access
import ./access { Viewer }
import ./brief
import ./listings { Item }
import ./matrix
import ./rows { Vote }
import ./state { State, VoteKey, vote_key }

// The predictions in one cause's row, or one inspection's column, that need a member's vote, in the
// words that they read. There's one for each of `others`, which are of the other kind.
pub data Blanks { subject: Item, others: List<Item> }

spec fn Blanks.has(self, cause: Int, inspection: Int) -> Bool {
  match @subject.kind {
    :cause => cause == @subject.number and any it in @others { it.number == inspection }
    :inspection => inspection == @subject.number and any it in @others { it.number == cause }
  }
}

// Whether the key is that of the member's vote on one of these.
spec fn Blanks.has_key(self, key: VoteKey, id: Str, member: Str) -> Bool {
  (investigation, inspection, cause, voter) = key
  investigation == id and voter == member and @has(cause, inspection)
}

// Whether these are just the votes that the member is asked for there.
spec fn Blanks.are_owed(self, db: State, id: Str, member: Str) -> Bool {
  every cause: Int {
    every inspection: Int {
      @has(cause, inspection)
        == (@subject.number == (if @subject.kind is :cause { cause } else { inspection })
          and brief.is_listed(db, id, :cause, cause)
          and brief.is_listed(db, id, :inspection, inspection)
          and brief.needs_vote(db, id, cause, inspection, member))
    }
  }
}

spec fn Blanks.are_worded_as_saved(self, db: State, id: Str) -> Bool {
  other_kind: Kind = if @subject.kind is :cause { :inspection } else { :cause }
  db.listings.row((id, @subject.kind.letter, @subject.number))?.wording == @subject.wording
    and every it in @others {
      db.listings.row((id, other_kind.letter, it.number))?.wording == it.wording
    }
}

fn blanks_of(db: State, viewer: Viewer, kind: Kind, number: Int) -> Blanks {
  proved require viewer.is_up_to_date(db)
  claim if succeeds {
    (result.subject.kind, result.subject.number) == (kind, number)
      and result.are_owed(db, viewer.investigation_id, viewer.user_id)
      and result.are_worded_as_saved(db, viewer.investigation_id)
  }

  subject = listings.item(db, viewer, kind, number)
  shown = matrix.work_out(db, viewer)
  other_kind: Kind = if kind is :cause { :inspection } else { :cause }
  listed = viewer.listings(db, other_kind).keys()
  numbers = listed.filter(other => {
    (cause, inspection) = crossing(kind, number, other)
    shown.needs_my_vote(cause, inspection)
  })

  prove every other in listed {
    (cause, inspection) = crossing(kind, number, other)
    shown.needs_my_vote(cause, inspection)
      == brief.needs_vote(db, viewer.investigation_id, cause, inspection, viewer.user_id)
  } by {
    (cause, inspection) = crossing(kind, number, other)
    matrix.asks_for_what_is_owed(
      shown, db, viewer.investigation_id, viewer.user_id, cause, inspection,
    )
  }

  others = numbers.map(other => listings.item(db, viewer, other_kind, other))
  prove others.map(it => it.number) == numbers
  Blanks { subject, others }
}

// The cause and the inspection at which one listing meets another, of the other kind.
fn crossing(kind: Kind, number: Int, other: Int) -> (Int, Int) {
  if kind is :cause { (number, other) } else { (other, number) }
}

export mutation vote_neither(edit db: State, edit tx: Tx, id: Text, seen: Seen<Blanks>) {
  // The harm to avoid is losing what someone has already said.
  claim every key: VoteKey {
    if (old db).votes.row(key) is not none { identical(db.votes.row(key), (old db).votes.row(key)) }
  }

  claim if fails { identical(db, old db) }
  claim identical(db.record, old db.record)
  claim if succeeds {
    seen.value.are_owed(old db, id, tx.user_id) and seen.value.are_worded_as_saved(old db, id)
  }

  // It casts just the votes that were offered.
  claim if succeeds {
    every key: VoteKey {
      (_, inspection, cause, voter) = key
      if seen.value.has_key(key, id, tx.user_id) {
        brief.vote_of(db, id, cause, inspection, voter) == some(:neither)
          and brief.time_of(db, id, cause, inspection, voter) == some(tx.now)
          and brief.reason_of(db, id, cause, inspection, voter) == ""
      } else {
        identical(db.votes.row(key), (old db).votes.row(key))
      }
    }
  }

  Item { kind, number, .. } = seen.value.subject
  viewer = match kind {
    :cause => access.permit(db, tx, id, :contribute)
    :inspection => access.permit_voting(db, tx, id, number)
  }

  seen.check_unchanged(blanks_of(db, viewer, kind, number), message: blanks_changed)
  for at, other in seen.value.others {
    invariant every key: VoteKey {
      if Blanks { ..seen.value, others: seen.value.others[..at] }.has_key(key, id, tx.user_id) {
        identical(
          db.votes.row(key),
          some(Private(id, Vote { prediction: :neither, cast_at: tx.now })),
        )
      } else {
        identical(db.votes.row(key), (old db).votes.row(key))
      }
    }

    (cause, inspection) = crossing(kind, number, other.number)
    vote = Vote { prediction: :neither, cast_at: tx.now }
    db.votes.put(vote_key(id, cause, inspection, tx.user_id), Private(id, vote))
  }
}
