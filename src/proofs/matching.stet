// Why receipts that are applied one at a time fill the promises in turn.
part of matching

// No receipt of the same order and item that's been applied is later than this one.
spec fn comes_last(receipt: Receipt, deliveries: [Delivery]) -> Bool {
  every delivery in deliveries {
    if delivery.commitment.is_of(receipt.order, receipt.item) {
      every fill in delivery.fills { fill.receipt.date <= receipt.date }
    }
  }
}

spec fn Turn.was_passed(self, deliveries: [Delivery], receipt: Receipt) -> Bool {
  delivery = deliveries.get(@at) else return false
  owed = delivery.commitment
  if owed.is_of(receipt.order, receipt.item) {
    delivery.accepted >= owed.needed_on(receipt.date)
      or (receipt.date > owed.due.on_time_by and @date != owed.due.wanted_by)
  } else {
    owed.goods() < goods_in(receipt)
  }
}

// No turn is in it twice.
spec fn is_sorted_queue(queue: [Turn], owed: [Commitment]) -> Bool {
  (every turn in queue { 0 <= turn.at < owed.size }) and every second, later in queue {
    every first in 0..second {
      earlier = queue[first]
      (owed[earlier.at].goods(), earlier.date, earlier.at)
        < (owed[later.at].goods(), later.date, later.at)
    }
  }
}

spec fn has_every_turn(queue: [Turn], owed: [Commitment]) -> Bool {
  every at, one in owed {
    (any turn in queue { turn.at == at and turn.date == one.due.on_time_by })
      and any turn in queue { turn.at == at and turn.date == one.due.wanted_by }
  }
}

// No turn is for an order and item that come before this receipt's.
spec fn starts_at(receipt: Receipt, queue: [Turn], owed: [Commitment]) -> Bool {
  every turn in queue {
    owed.get(turn.at) is some(one) and one.goods() >= goods_in(receipt)
  }
}

// Every open promise for this receipt's order and item has its turn of that day in the queue.
spec fn is_queue_for(receipt: Receipt, queue: [Turn], deliveries: [Delivery]) -> Bool {
  is_sorted_queue(queue, commitments_of(deliveries))
    and starts_at(receipt, queue, commitments_of(deliveries))
    and every at, delivery in deliveries {
      owed = delivery.commitment
      if owed.is_of(receipt.order, receipt.item)
          and delivery.accepted < owed.needed_on(receipt.date) {
        any turn in queue { turn.at == at and turn.date == owed.turn_on(receipt.date) }
      }
    }
}

// The good units that a receipt gave to promises, if `left` of its units were left over.
spec fn good_taken(receipt: Receipt, rejected: Int, left: Int) -> Int {
  if left < receipt.quantity { receipt.quantity - rejected - left } else { 0 }
}

// A promise gained nothing but units of this receipt.
spec fn gained_from(receipt: Receipt, before: Delivery, after: Delivery) -> Bool {
  gained = after.accepted - before.accepted
  gained >= 0
    and (gained == 0 or before.commitment.is_of(receipt.order, receipt.item))
    and (every day: Date {
      accepted_by(day, after) - accepted_by(day, before)
        == if receipt.date <= day { gained } else { 0 }
    })
    and every fill in after.fills {
      before.fills.has(fill) or (fill.receipt == receipt and fill.accepted <= gained)
    }
}

// Those that were ahead of a promise that gained are now full.
spec fn gained_in_turn(day: Date, before: [Delivery], after: [Delivery]) -> Bool {
  before.size == after.size and every second, served in after {
    every first, other in after {
      if served.accepted > before[second].accepted
          and is_ahead(commitments_of(after), first, second, day) {
        other.accepted >= other.commitment.needed_on(day)
      }
    }
  }
}

spec fn credits_gained(
  receipt: Receipt,
  units: Int,
  before: [Delivery],
  after: [Delivery],
) -> Bool {
  every day: Date {
    every goods: (Text, Text) {
      credited_by(day, after, goods.0, goods.1) - credited_by(day, before, goods.0, goods.1)
        == if receipt.date <= day and receipt.order == goods.0 and receipt.item == goods.1 {
          units
        } else {
          0
        }
    }
  }
}

// What `apply` does to the promises, whatever their turns.
spec fn all_gained_from(receipt: Receipt, before: [Delivery], after: [Delivery]) -> Bool {
  before.size == after.size and every at, delivery in after {
    delivery.commitment == before[at].commitment and gained_from(receipt, before[at], delivery)
  }
}

proof fn fill_is_in_turn(
  receipt: Receipt,
  before: [Delivery],
  after: [Delivery],
  first: Int,
  second: Int,
  fill: Fill,
) {
  require all_gained_from(receipt, before, after), gained_in_turn(receipt.date, before, after)
  require fills_in_turn(before), comes_last(receipt, before)
  require 0 <= first < after.size, 0 <= second < after.size, after[second].fills.has(fill)
  require fill.accepted > 0, is_ahead(commitments_of(after), first, second, fill.receipt.date)
  claim is_full_by(fill.receipt.date, after[first])

  prove gained_from(receipt, before[first], after[first])

  if before[second].fills.has(fill) {
    prove is_ahead(commitments_of(before), first, second, fill.receipt.date)
  }
}

proof fn still_in_turn(receipt: Receipt, before: [Delivery], after: [Delivery]) {
  require all_gained_from(receipt, before, after), gained_in_turn(receipt.date, before, after)
  require fills_in_turn(before), comes_last(receipt, before)
  claim fills_in_turn(after)

  prove every second, served in after {
    every fill in served.fills {
      every first, other in after {
        if fill.accepted > 0 and is_ahead(commitments_of(after), first, second, fill.receipt.date) {
          is_full_by(fill.receipt.date, other)
        }
      }
    }
  } by {
    fill_is_in_turn(receipt, before, after, first, second, fill)
  }
}

// The receipt at `at` gave `taken` good units, which is all that it had unless every promise is
// full.
proof fn still_uses_what_came(
  receipts: [Receipt],
  at: Int,
  rejections: [Rejection],
  taken: Int,
  before: [Delivery],
  after: [Delivery],
) {
  require 0 <= at < receipts.size, uses_what_came(before, receipts[..at], rejections)
  require all_gained_from(receipts[at], before, after), comes_last(receipts[at], before)
  require credits_gained(receipts[at], taken, before, after)
  require taken == good_units(receipts[at], rejections) or is_spare(receipts[at], after)
  claim uses_what_came(after, receipts[..at + 1], rejections)

  prove every i, delivery in after {
    every day: Date {
      if not is_full_by(day, delivery) {
        credited_by(day, after, delivery.commitment.promise.order, delivery.commitment.item)
          == good_arrived_by(
            day,
            receipts[..at + 1],
            rejections,
            delivery.commitment.promise.order,
            delivery.commitment.item,
          )
      }
    }
  } by {
    open_promise_loses_nothing(receipts, at, rejections, taken, before, after, i, day)
  }
}

proof fn open_promise_loses_nothing(
  receipts: [Receipt],
  at: Int,
  rejections: [Rejection],
  taken: Int,
  before: [Delivery],
  after: [Delivery],
  open: Int,
  day: Date,
) {
  require 0 <= at < receipts.size, uses_what_came(before, receipts[..at], rejections)
  require all_gained_from(receipts[at], before, after), comes_last(receipts[at], before)
  require credits_gained(receipts[at], taken, before, after)
  require taken == good_units(receipts[at], rejections) or is_spare(receipts[at], after)
  require 0 <= open < after.size, not is_full_by(day, after[open])

  spec owed = after[open].commitment
  claim credited_by(day, after, owed.promise.order, owed.item)
    == good_arrived_by(day, receipts[..at + 1], rejections, owed.promise.order, owed.item)

  spec receipt = receipts[at]
  spec goods: (Text, Text) = (owed.promise.order, owed.item)
  prove gained_from(receipt, before[open], after[open])
  prove not is_full_by(day, before[open])
  prove credited_by(day, before, goods.0, goods.1)
    == good_arrived_by(day, receipts[..at], rejections, goods.0, goods.1)
}
