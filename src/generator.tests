// The small records that tests draw at random, and the ways to turn them into a review's input.
import ./helpers { day, ordered, promised, received }
import ./measures { Weights }
import ./rating { Hundredths, Standards }
import ./records { Cancellation, DateChange, Party, Records, Rejection }
import ./scorecard { Period, Terms }

// There are few of everything, so that records often overlap and dates often tie.
pub type Day = Int where 1 <= it <= 9
pub type Count = Int where 1 <= it <= 6
pub type Defects = Int where 0 <= it <= 6
pub type Minimum = Int where 1 <= it <= 4

// In hundredths of a percent. It stays short of 100%, since the model counts perfect deliveries one
// by one. rating.tests tries a floor of 100.
pub type Floor = Int where 0 <= it <= 9_500

// The suppliers' names aren't in the order of their orders, so that the cards have to be sorted.
pub table Order | supplier: Str {
  a             | "Borg"
  b             | "Borg"
  c             | "Cole"
  d             | "Acme"
}

pub table Line | number: Int | item: Str {
  first        | 1           | "bolt"
  second       | 2           | "nut"
  third        | 3           | "bolt"
}

pub data Move { asked_by: Party, on_day: Day, to_day: Day }
pub data Owed { order: Order, line: Line, quantity: Count, day: Day, moves: List<Move> }
pub data Truck { order: Order, line: Line, quantity: Count, defects: Defects, day: Day }

// A cancellation of the promise at a position, counted round and round.
pub data Cut { promise: u8, cause: Party, quantity: Count, day: Day }

pub fn Truck.bad(self) -> Int { min(@defects, @quantity) }

// The cuts of the promise at `at`, trimmed so that they don't exceed it.
pub fn cuts_of(owed: [Owed], at: Int, cuts: [Cut]) -> List<Cut> {
  var own = List<Cut>(), left = Int(owed[at].quantity)
  for cut in cuts {
    if Int(cut.promise) % owed.size != at or left == 0 { continue }
    quantity = min(cut.quantity, left)
    own.push(Cut { ..cut, quantity })
    left -= quantity
  }

  own
}

pub fn records_of(owed: [Owed], trucks: [Truck], cuts: [Cut] = []) -> Records {
  var loaded = Records {}
  for (order, line), parts in owed.group_by(one => (one.order, one.line)) {
    quantity = parts.sum(one => one.quantity)
    loaded.lines.push(ordered(quantity, order.name, line.number, order.supplier, line.item))
  }

  for at, one in owed {
    loaded.promises.push(promised(one.quantity, one.day, one.order.name, one.line.number, at))
    for move in one.moves {
      loaded.changes.push(DateChange {
        order: one.order.name,
        line: one.line.number,
        installment: at,
        asked_by: move.asked_by,
        asked_on: day(move.on_day),
        new_date: day(move.to_day),
      })
    }

    for cut in cuts_of(owed, at, cuts) {
      loaded.cancellations.push(Cancellation {
        order: one.order.name,
        line: one.line.number,
        installment: at,
        cause: cut.cause,
        date: day(cut.day),
        quantity: cut.quantity,
      })
    }
  }

  for at, truck in trucks {
    receipt = at.zero_pad(6)
    loaded.receipts.push(
      received(receipt, truck.quantity, truck.day, truck.order.name, truck.line.item)
    )
    for _ in 0..truck.bad() { loaded.rejections.push(Rejection { receipt, quantity: 1 }) }
  }

  loaded
}

// These put all the records on one order and item, so that receipts compete for its promises.
pub fn promises_of_one_item(owed: [Owed]) -> List<Owed> {
  owed.map(one => Owed { ..one, order: :a, line: if one.line is :third { :third } else { :first } })
}

pub fn trucks_of_one_item(trucks: [Truck]) -> List<Truck> {
  trucks.map(truck => Truck { ..truck, order: :a, line: :first })
}

// Few suppliers score well on random trucks, so each promise also gets one of its own, on its date.
pub fn with_own_trucks(owed: [Owed], trucks: [Truck]) -> List<Truck> {
  owed.map(one => Truck {
    order: one.order,
    line: one.line,
    quantity: one.quantity,
    defects: 0,
    day: one.day,
  }) + trucks
}

pub const first_day = 2
pub const last_day = 7

pub fn terms_with(minimum: Minimum, floor: Floor = 0) -> Terms {
  Terms {
    period: Period { first: day(first_day), last: day(last_day) },
    weights: Weights { complete: 20, punctual: 45, defect_free: 35 },
    standards: Standards {
      preferred: 75,
      approved: 40,
      minimum_deliveries: minimum,
      floor: Hundredths.units(floor),
    },
  }
}
