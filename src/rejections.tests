// Which promises bear a receipt's rejected units. matching.tests has the smallest cases.
import ./generator {
  Cut, Day, Owed, Truck, promises_of_one_item, records_of, terms_with, trucks_of_one_item,
}
import ./helpers { day }
import ./matching { Commitment, trace_receipts }
import ./scorecard { review }

fn defects_by(last: Day, owed: [Owed], trucks: [Truck]) -> Int {
  review(
    records_of(promises_of_one_item(owed), trucks_of_one_item(trucks)),
    terms_with(1),
  ).traced.deliveries
    .flat_map(delivery => delivery.fills)
    .filter(fill => fill.receipt.date <= day(last))
    .sum(fill => fill.rejected)
}

test "a sound receipt hides no defect of its own day or an earlier one" (
  owed: List<Owed>,
  trucks: List<Truck>,
  extra: Truck,
) {
  sound: List<Truck> = [Truck { ..extra, defects: 0 }]
  expect defects_by(extra.day, owed, sound + trucks) == defects_by(extra.day, owed, trucks)
}

// What each promise takes of `truck`, which comes after `earlier`, as its good and rejected units.
fn parts_of(truck: Truck, owed: [Commitment], earlier: [Truck]) -> List<(Int, Int)> {
  loaded = records_of([], earlier + [truck])
  trace_receipts([], owed, loaded.receipts, loaded.rejections).deliveries.map(delivery => {
    fills = delivery.fills.filter(fill => fill.receipt.date == day(truck.day))
    expect fills.size <= 1 and fills.all(fill => fill.accepted + fill.rejected > 0)
    (fills.sum(fill => fill.accepted), fills.sum(fill => fill.rejected))
  })
}

// The dates are settled once, since a sound truck could make a late postponement needless.
test "each promise bears its share of a receipt's rejected units, and good units stay put" (
  drawn: List<Owed>,
  trucks: List<Truck>,
  cuts: List<Cut>,
  last: Truck,
) {
  truck = Truck { ..last, order: :a, line: :first }
  earlier = trucks_of_one_item(trucks).filter(one => one.day < truck.day)
  found = review(records_of(promises_of_one_item(drawn), earlier + [truck], cuts), terms_with(1))
  owed = found.traced.deliveries.map(delivery => delivery.commitment)
  bad = truck.bad()
  good = truck.quantity - bad
  parts = parts_of(truck, owed, earlier)
  if_sound = parts_of(Truck { ..truck, defects: 0 }, owed, earlier).map(part => part.0)
  total = if_sound.sum()
  expect parts.sum(part => part.1) == if total == 0 { 0 } else { bad }

  // A wholly rejected truck also reaches the cancelled units that a sound one would pass.
  is_waiting = owed.any(
    one => day(truck.day) <= one.due.on_time_by and one.charges.through(one.due.on_time_by) > 0
  )
  if good == 0 and is_waiting { return }
  for at, (_, rejected) in parts {
    expect total == 0 or (rejected * total - bad * if_sound[at]).abs() < total
  }

  if good > 0 {
    without_bad = parts_of(Truck { ..truck, quantity: good, defects: 0 }, owed, earlier)
    expect parts.map(part => part.0) == without_bad.map(part => part.0)
  }
}
