// How the votes on one prediction are shown.
import ../../share/terms { Prediction, Standing }
import ../../src/matrix { Tally }
import ../../src/stages { Stage }
import ./lookup

// Each prediction that has votes, with how many, and the most popular first.
fn sides(tally: Tally) -> List<(Prediction, Int)> {
  counts: List<(Prediction, Int)> = [
    (:positive, tally.positive),
    (:negative, tally.negative),
    (:neither, tally.neither),
  ]
  counts.filter(side => side.1 > 0).sorted_by(side => -side.1)
}

pub fn not_voted(tally: Tally) -> Int {
  tally.board_size - tally.positive - tally.negative - tally.neither
}

// As in "3 positive, 1 neither, 2 not voted".
pub fn in_words(tally: Tally) -> Text {
  var parts = sides(tally).map(((prediction, votes)) => "{votes} {prediction.name}")
  if not_voted(tally) > 0 { parts.push("{not_voted(tally)} not voted") }
  parts.join(", ")
}

// A block for each seat on the board, and a mark where two-thirds is reached.
pub view TallyBar(tally: Tally) {
  live seats = sides(tally).flat_map(((prediction, votes)) => List.filled(votes, some(prediction)))
    + List.filled(not_voted(tally), none)

  <span class="tally" role="img" aria-label={in_words(tally)}>
    for index, vote in @seats key index {
      if vote is some(prediction) {
        <i class="seat {prediction.name}"></i>
      } else {
        <i class="seat"></i>
      }
      if index + 1 == tally.needed { <i class="two-thirds"></i> }
    }
  </span>
}

pub view PredictionBadge(prediction: Prediction) {
  <span class="badge sign {prediction.name}">"{prediction.sign} {prediction.label}"</span>
}

// Once the votes are locked, there's no dispute to settle and no vote to wait for.
pub view StandingBadge(standing: Standing, stage: Stage) {
  match standing {
    :agreed(prediction) => <PredictionBadge prediction={prediction}/>
    _ if lookup.is_locked(stage) => <span class="badge awaiting">"Not agreed"</span>
    :disputed => <span class="badge warning">"Disputed"</span>
    :awaiting_votes => <span class="badge awaiting">"Awaiting votes"</span>
  }
}
