// Compares the library with the slow model of model.tests, on drawn records.
import time { Date }
import ./generator {
  Cut, Floor, Minimum, Owed, Truck, promises_of_one_item, records_of, terms_with,
  trucks_of_one_item, with_own_trucks,
}
import ./helpers { day }
import ./matching { Delivery }
import ./model { Card, Hurt, model_cancelled, model_cards, model_delivery, model_slip, run_dock }
import ./records { PromiseId }
import ./scorecard { Scorecard, review }

pub fn real_card(card: Scorecard) -> Card {
  Card {
    supplier: card.supplier,
    rating: if card.is_floored { "{card.rating.name} (floor)" } else { card.rating.name },
    deliveries: card.tally.deliveries,
    points: card.tally.points,
    score: card.tally.score().map(score => Int(score.units)),
    averages: if card.measures is some(mean) {
      [mean.complete.units, mean.punctual.units, mean.defect_free.units]
    } else {
      []
    },
    needed: if card.next_step is :perfect_deliveries(count) { count } else { 0 },
    still_owed: Int(card.still_owed),
    losses: card.losses.map(loss => Hurt {
      order: loss.order,
      points: loss.points,
      cost: loss.cost.units,
      installments: Set.of(loss.deliveries.map(one => one.commitment.promise.installment)),
    }),
  }
}

fn real_delivery(delivery: Delivery) -> Text {
  owed = delivery.commitment
  dates = (owed.due.on_time_by, owed.due.wanted_by)
  "{owed.promise.installment} {dates} {delivery.accepted} {delivery.on_time()} {delivery.rejected()}"
}

fn compare_with_model(
  owed: [Owed],
  trucks: [Truck],
  cuts: [Cut],
  minimum: Minimum,
  floor: Floor = 0,
) {
  dock = run_dock(owed, trucks, cuts)
  found = review(records_of(owed, trucks, cuts), terms_with(minimum, floor))
  expect found.traced.deliveries.map(delivery => real_delivery(delivery)).sorted()
    == dock.accounts.map(account => model_delivery(account)).sorted()
  expect found.traced.unapplied.map(
    part => "{part.receipt.date} {part.receipt.receipt} {part.units} {part.reason.name}"
  ) == dock.spares
  expect found.scorecards.map(card => real_card(card))
    == model_cards(owed, dock.accounts, minimum, floor)
  expect found.cancelled.map(
    row => (
      row.commitment.promise.installment,
      Int(row.excused),
      Int(row.charged),
      Int(row.had_come),
    )
  ) == model_cancelled(owed, cuts, dock.accounts)
}

test "a review agrees with the model" (owed: List<Owed>, trucks: List<Truck>, minimum: Minimum) {
  compare_with_model(owed, trucks, [], minimum)
}

test "a review with cancellations agrees with the model" (
  owed: List<Owed>,
  trucks: List<Truck>,
  cuts: List<Cut>,
  minimum: Minimum,
) {
  compare_with_model(owed, trucks, cuts, minimum)
  compare_with_model(promises_of_one_item(owed), trucks_of_one_item(trucks), cuts, minimum)
}

test "a review with a floor agrees with the model" (
  owed: List<Owed>,
  trucks: List<Truck>,
  cuts: List<Cut>,
  minimum: Minimum,
  floor: Floor,
) {
  compare_with_model(owed, trucks, cuts, minimum, floor)
  compare_with_model(owed, with_own_trucks(owed, trucks), cuts, minimum, floor)
}

test "the slips agree with the model" (owed: List<Owed>) {
  var slips = Map<PromiseId, Date>()
  for at, one in owed {
    id = PromiseId { order: one.order.name, line: one.line.number, installment: at }
    if model_slip(one) is some(to_day) { slips[id] = day(to_day) }
  }

  expect review(records_of(owed, []), terms_with(1)).slips == slips
}
