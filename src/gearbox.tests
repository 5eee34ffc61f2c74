// Realistic investigations, for the scenes that read the screens.
import ./review { Review, convene }

const causes: [Str] = [
  "Oil starvation at the input pinion",
  "Fatigue crack from a steel inclusion",
  "Misaligned drive shaft on the stand",
  "Debris left in at assembly",
  "Torque spike from the dynamometer",
]

const inspections: [Str] = [
  "Flow-test the oil jets",
  "Look for beach marks on the fracture",
  "Check the tooth contact pattern",
  "Analyze the chip detector debris",
]

// A row for each cause, and a column for each inspection. Four of the five make two-thirds.
const votes: [Str] = [
  "+++++ ----o ooooo ---..",
  "----- +++++ ----. ----+",
  "----o ++++- +++++ ..-..",
  "+++-- ++oo. ----- +++++",
  "----. ----- .++-- oooo-",
]

pub fn gearbox_review() -> Review {
  review = convene(["Ines", "Bo", "Chidi", "Dana", "Emil"])
  review.list(:cause, causes)
  review.list(:inspection, inspections)
  for row, line in votes {
    for column, seats in line.split(' ').list() { review.vote(row + 1, column + 1, seats) }
  }

  review
}

// The board is unanimous. I1 to I4 separate 1, 0, 3 and 4 pairs.
pub fn teardown_review() -> Review {
  review = convene(["Ann", "Bo", "Cy"])
  review.list(:cause, causes[..4])
  review.list(:inspection, ["Oil sample", "Teardown", "Contact pattern", "Section the gear"])
  for column, predictions in ["+-oo", "oooo", "+---", "++--"] {
    for row in 0..4 {
      review.vote(row + 1, column + 1, predictions[row..row + 1].repeat(3))
    }
  }

  review
}

// The same, with I3 after I2, and I4 after I3.
pub fn chained_review() -> Review {
  review = teardown_review()
  review.link(3, 2)
  review.link(4, 3)
  review
}
