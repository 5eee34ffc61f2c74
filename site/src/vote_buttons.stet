// The three buttons that cast a vote.
import calls
import ../../share/terms { Prediction }
import ../../src/listings { Item }
import ../../src/votes { Question }

pub view VoteButtons(id: Str, cause: Item, inspection: Item, my_vote: Prediction?) {
  live decision = calls.deciding_on(Question { cause, inspection })
  live subject = "{cause.kind.label(cause.number)} for {inspection.kind.label(inspection.number)}"

  <div class="segmented votes" role="group" aria-label="Your vote on {@subject}">
    for prediction in Prediction.all {
      <button
        type="button"
        class="choice {prediction.name}"
        aria-label="{prediction.label}, {@subject}"
        aria-pressed={my_vote == prediction}
        on.click={await Server.votes.cast(id, @decision.seen, prediction)}
      >
        "{prediction.sign} {prediction.label}"
      </button>
    }
  </div>
}
