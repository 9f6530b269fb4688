// The floor under the measures. rating.tests has the cases of its arithmetic.
import ./generator { Cut, Floor, Owed, Truck, records_of, terms_with, with_own_trucks }
import ./scorecard { Scorecard, review }

test "the floor changes nothing in a review but the ratings and the ways up" (
  owed: List<Owed>,
  trucks: List<Truck>,
  cuts: List<Cut>,
  floor: Floor,
) {
  loaded = records_of(owed, with_own_trucks(owed, trucks), cuts)
  plain = review(loaded, terms_with(1))
  var found = review(loaded, terms_with(1, floor))
  for at, before in plain.scorecards {
    edit card = found.scorecards[at]
    if not card.is_floored { expect card.rating == before.rating }
    card = Scorecard {
      ..card,
      rating: before.rating,
      next_step: before.next_step,
      is_floored: false,
    }
  }

  expect found == plain
}
