// The three buttons that cast a vote.
import calls
import ../../share/terms { Prediction }
import ../../src/listings { Item }
import ../../src/votes { Question }

// Sends a member's choices on one prediction. They're saved in order, so the last one stands, and
// the page tells them of any that isn't saved.
pub helper voting_on(id: Str, question: Question) {
  live decision = calls.deciding_on(question)

  pub live last_unanswered =
    Server.votes.cast.pending.last_where(it => it.args.id == id and it.args.seen.value == question)

  // This mustn't wait, since a button drops its presses until its handler has finished.
  pub fn choose(prediction: Prediction?) {
    Server.votes.cast(id, @decision.seen, prediction, @last_unanswered?.number)
  }
}

pub view VoteButtons(id: Str, cause: Item, inspection: Item, my_vote: Prediction?) {
  live voting = voting_on(id, Question { cause, inspection })
  live chosen = if @voting.last_unanswered is some(last) { last.args.prediction } else { my_vote }
  live subject = "{cause.kind.label(cause.number)} for {inspection.kind.label(inspection.number)}"

  <div class="segmented votes" role="group" aria-label="Your vote on {@subject}">
    for prediction in Prediction.all {
      <button
        type="button"
        class="choice {prediction.name}"
        aria-label="{prediction.label}, {@subject}"
        aria-pressed={@chosen == prediction}
        on.click={@voting.choose(prediction)}
      >
        "{prediction.sign} {prediction.label}"
      </button>
    }
  </div>
}
