import server/scenarios { anonymous, kill, start }
import ./account { joined, signed_in }
import ./main { play }
import ./races { race }
import ./review { one_cell_review }
import ./rows { Wording }
import ./board
import ./board_changes
import ./listings

with scenarios

const three: [Str] = ["ann", "bo", "cy"]

fn in_words(ballot: Ballot) -> Text {
  "{ballot.voter} {ballot.prediction?.name else "none"} {ballot.reason}".trim()
}

test "a member has one vote, and second thoughts go on the record" {
  play(() => {
    review = one_cell_review(three)
    review.vote(1, 1, "+-.")
    reason: Edit<Note> = Edit.of("", "Jets are clear")
    _ = review.members[1].send(Server.votes.explain(review.id, 1, 1, Seen.of(:negative), reason))
    review.vote(1, 1, "+-.")
    expect review.ballots(1, 1).map(in_words)
      == ["ann positive", "bo negative Jets are clear", "cy none"]

    review.vote(1, 1, ".o.")
    expect review.ballots(1, 1).map(in_words) == ["ann positive", "bo neither", "cy none"]
    expect review.last_entry()
      == "bo: Changed their vote on C1 for I1 from negative to neither. Their reason had been: Jets are clear"

    review.chair().send(Server.votes.cast(review.id, review.question(1, 1), none))
    expect review.ballots(1, 1).map(in_words) == ["ann none", "bo neither", "cy none"]
    expect review.last_entry() == "ann: Took back their vote of positive on C1 for I1."
    explaining = Server.votes.explain(review.id, 1, 1, Seen.of(:positive), Edit.of("", "Why not"))
    expect review.chair().send(explaining) fails e
      and e.message == "Vote first, and then give your reason."
  })
}

test "a reason that goes with its vote is quoted whole on the record" {
  play(() => {
    (review, reason) =
      (one_cell_review(three), each(Note("Blueing needs 300 C"), "“é”\n".repeat(1_000)))
    (id, bo, prediction) = (review.id, review.members[1], each(some(Prediction.negative), none))
    review.vote(1, 1, ".+.")
    _ = bo.send(Server.votes.explain(id, 1, 1, Seen.of(:positive), Edit.of("", reason)))
    bo.send(Server.votes.cast(id, review.question(1, 1), prediction))

    expect review.ballots(1, 1).map(in_words)[1] == "bo {prediction?.name else "none"}"
    deed = if prediction is none {
      "Took back their vote of positive on C1 for I1."
    } else {
      "Changed their vote on C1 for I1 from positive to negative."
    }

    expect review.last_entry() == "bo: {deed} Their reason had been: {reason}"
  })
}

test "a reason that's reworded or cleared is quoted on the record, and a first one isn't" {
  play(() => {
    review = one_cell_review(three)
    (id, bo) = (review.id, review.members[1])
    review.vote(1, 1, "+++")
    entries = review.record().size
    first = each(Note("Blueing needs 300 C"), "“é”\n".repeat(1_000))
    reasons: List<Note> = ["", first, first, "Blueing needs 290 C", "", " ", "Blueing"]
    for at in 1..reasons.size {
      change = Edit.of(reasons[at - 1], reasons[at])
      _ = bo.send(Server.votes.explain(id, 1, 1, Seen.of(:positive), change))
    }

    expect review.record()[entries..].map(it => "{it.author}: {it.text}") == [
      "bo: Reworded their reason on C1 for I1. It had been: {first}",
      "bo: Cleared their reason on C1 for I1. It had been: Blueing needs 290 C",
    ]
  })
}

test "nobody votes without a seat" {
  play(() => {
    review = one_cell_review(three)
    voting = Server.votes.cast(review.id, review.question(1, 1), :positive)
    review.members[2].send(Server.board.unseat(review.id, review.ids[2]))
    expect review.members[2].send(voting) fails e and e.kind is :not_found
    expect joined("mal").send(voting) fails e and e.kind is :not_found
    expect anonymous().send(voting) fails e and e.kind is :signed_out
    expect signed_in("admin").send(voting) fails e and e.kind is :forbidden
  })
}

test "a vote isn't counted for wording that the voter hasn't read" {
  play(() => {
    review = one_cell_review(three)
    voting = Server.votes.cast(review.id, review.question(1, 1), :positive)
    kind = each(Kind.cause, Kind.inspection)
    review.reword(kind, 1, Wording { title: "The opposite" })
    expect review.members[1].send(voting) fails e and e.code == "changed_elsewhere"

    review.remove(kind, 1)
    expect review.members[1].send(voting) fails e
      and e.message == "{kind.label(1)} isn't on the list."
  })
}

test "what has votes can't be reworded or removed, even by the chair" {
  play(() => {
    review = one_cell_review(three)
    review.vote(1, 1, ".+.")
    kind = each(Kind.cause, Kind.inspection)
    refusal = "That has been voted on, so it has to stay as it is."
    expect review.reword(kind, 1, Wording { title: "The opposite" }) fails e
      and e.message == refusal
    expect review.remove(kind, 1) fails e and e.message == refusal
  })
}

test "the chair can't remove someone who has voted, though an admin can" {
  play(() => {
    review = one_cell_review(three)
    review.vote(1, 1, "+-.")
    expect review.chair().send(Server.board.seats(review.id)).seats.map(it => it.may_unseat)
      == [false, false, true]
    removing = Server.board.unseat(review.id, review.ids[1])
    expect review.chair().send(removing) fails e
      and e.message == "Someone who has voted can only step down, or be removed by an admin."
    signed_in("admin").send(removing)
    review.approve([0, 2])
    expect review.ballots(1, 1).map(in_words) == ["ann positive", "cy none"]
  })
}

test "an old vote that's sent again after a restart doesn't undo a newer one" {
  play(() => {
    review = one_cell_review(three)
    same_call = review.chair().with_header("idempotency-key", "first-vote")
    voting = Server.votes.cast(review.id, review.question(1, 1), :positive)
    same_call.send(voting)
    review.vote(1, 1, "-..")
    kill()
    start([])
    same_call.send(voting)
    expect review.ballots(1, 1).map(in_words) == ["ann negative", "bo none", "cy none"]
  })
}

test "if a vote races the removal of its cause or its voter, just one of the two happens" {
  play(() => {
    review = one_cell_review(three)
    (id, cause, is_cause_removed) = (review.id, review.seen(:cause, 1), each(true, false))
    voting = Server.votes.cast(id, review.question(1, 1), :positive)
    review.chair().send(Server.board.unseat(id, review.ids[1]))
    removal = if is_cause_removed {
      review.chair().new_call(Server.listings.remove(id, cause))
    } else {
      review.members[2].new_call(Server.board_changes.approve(id, review.seen_request()))
    }

    statuses = race([review.members[1].new_call(voting), removal])
    expect statuses.all(status => status is 200 | 403 | 404)
    succeeded = statuses.map(status => status == 200)
    expect succeeded[0] != succeeded[1]
    expect review.ballots(1, 1).map(in_words).has("bo positive") == succeeded[0]
  })
}
