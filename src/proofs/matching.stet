// Why receipts that are applied one at a time fill the promises in turn.
part of matching

// No receipt of the same order and item that's been applied is later than this one.
spec fn comes_last(receipt: Receipt, deliveries: [Delivery]) -> Bool {
  every delivery in deliveries {
    if delivery.commitment.is_of(receipt.order, receipt.item) {
      every fill in delivery.fills { fill.receipt.date <= receipt.date }
    }
  }
}

spec fn units_spare(spares: [Spare], id: Text) -> Int {
  spares.sum(spare => if spare.receipt.receipt == id { Int(spare.units) } else { 0 })
}

spec fn Commitment.needed_in(self, tier: Tier, day: Date) -> Int {
  if tier is :firm { @firm_on(day) } else { @needed_on(day) }
}

spec fn Turn.was_passed(self, deliveries: [Delivery], receipt: Receipt, tier: Tier) -> Bool {
  delivery = deliveries.get(@at) else return false
  owed = delivery.commitment
  if owed.is_of(receipt.order, receipt.item) {
    delivery.accepted >= owed.needed_in(tier, receipt.date)
      or (receipt.date > owed.due.on_time_by and @date != owed.due.wanted_by)
  } else {
    owed.goods() < goods_in(receipt)
  }
}

// No turn is in it twice.
spec fn is_sorted_queue(queue: [Turn], owed: [Commitment]) -> Bool {
  (every turn in queue { 0 <= turn.at < owed.size }) and every second, later in queue {
    every first in 0..second {
      earlier = queue[first]
      (owed[earlier.at].goods(), earlier.date, earlier.at)
        < (owed[later.at].goods(), later.date, later.at)
    }
  }
}

spec fn has_every_turn(queue: [Turn], owed: [Commitment]) -> Bool {
  every at, one in owed {
    (any turn in queue { turn.at == at and turn.date == one.due.on_time_by })
      and any turn in queue { turn.at == at and turn.date == one.due.wanted_by }
  }
}

spec fn Queue.is_valid_for(self, owed: [Commitment]) -> Bool {
  0 <= @head <= @firm_head <= @turns.size
    and is_sorted_queue(@turns, owed)
    and has_every_turn(@turns, owed)
}

// This receipt has no use for the turns that the heads have left behind.
spec fn Queue.skips_only_passed(self, receipt: Receipt, deliveries: [Delivery]) -> Bool {
  0 <= @head <= @firm_head <= @turns.size
    and (every turn in @turns[..@head] { turn.was_passed(deliveries, receipt, :all) })
    and every turn in @turns[..@firm_head] { turn.was_passed(deliveries, receipt, :firm) }
}

// No turn is for an order and item that come before this receipt's.
spec fn starts_at(receipt: Receipt, queue: [Turn], owed: [Commitment]) -> Bool {
  every turn in queue {
    owed.get(turn.at) is some(one) and one.goods() >= goods_in(receipt)
  }
}

// Every open promise for this receipt's order and item has its turn of that day in the queue.
spec fn is_queue_for(receipt: Receipt, queue: [Turn], deliveries: [Delivery]) -> Bool {
  is_sorted_queue(queue, commitments_of(deliveries))
    and starts_at(receipt, queue, commitments_of(deliveries))
    and every at, delivery in deliveries {
      owed = delivery.commitment
      if owed.is_of(receipt.order, receipt.item)
          and delivery.accepted < owed.needed_on(receipt.date) {
        any turn in queue { turn.at == at and turn.date == owed.turn_on(receipt.date) }
      }
    }
}

// The promise at `at` has units in `tier` that this receipt could fill.
spec fn is_open(at: Int, tier: Tier, receipt: Receipt, deliveries: [Delivery]) -> Bool {
  delivery = deliveries.get(at) else return false
  delivery.commitment.is_of(receipt.order, receipt.item)
    and delivery.accepted < delivery.commitment.needed_in(tier, receipt.date)
}

// Its promise is open, and queues by this turn on the receipt's day.
spec fn Turn.is_open_turn(self, receipt: Receipt, deliveries: [Delivery]) -> Bool {
  is_open(@at, :all, receipt, deliveries)
    and @date == deliveries[@at].commitment.turn_on(receipt.date)
}

spec fn has_opening(openings: [Opening], at: Int) -> Bool {
  any one in openings { one.at == at }
}

// They're open promises for this receipt, in turn, and each has its promise's room.
spec fn are_openings(openings: [Opening], receipt: Receipt, deliveries: [Delivery]) -> Bool {
  (every one in openings {
    is_open(one.at, :all, receipt, deliveries)
      and one.room
        == deliveries[one.at].commitment.needed_on(receipt.date) - deliveries[one.at].accepted
  })
    and every second, later in openings {
      every first in 0..second {
        is_ahead(commitments_of(deliveries), openings[first].at, later.at, receipt.date)
      }
    }
}

spec fn has_firm_rooms(openings: [Opening], receipt: Receipt, deliveries: [Delivery]) -> Bool {
  every one in openings {
    deliveries.get(one.at) is some(delivery)
      and one.firm == max(delivery.commitment.firm_on(receipt.date) - delivery.accepted, 0)
  }
}

spec fn is_reach_of(
  queue: [Turn],
  openings: [Opening],
  receipt: Receipt,
  deliveries: [Delivery],
) -> Bool {
  are_openings(openings, receipt, deliveries)
    and has_firm_rooms(openings, receipt, deliveries)
    and every one in openings {
      any turn in queue { turn.at == one.at and turn.is_open_turn(receipt, deliveries) }
    }
}

// An open promise is left out only if the others have room for the whole receipt.
spec fn reaches_far_enough(openings: [Opening], receipt: Receipt, deliveries: [Delivery]) -> Bool {
  room_total(openings) >= receipt.quantity or every at in 0..deliveries.size {
    if is_open(at, :all, receipt, deliveries) { has_opening(openings, at) }
  }
}

// The receipt would run out before the turn of the promise at `at`.
spec fn is_out_of_reach(
  at: Int,
  openings: [Opening],
  receipt: Receipt,
  deliveries: [Delivery],
) -> Bool {
  has_firm = is_open(at, :firm, receipt, deliveries)
  is_all_firm = firm_total(openings) >= receipt.quantity
  (is_all_firm or not has_firm) and every i, one in openings {
    if is_ahead(commitments_of(deliveries), at, one.at, receipt.date) {
      not has_firm and (is_all_firm or room_total(openings[..i]) >= receipt.quantity)
    }
  }
}

// No open promise loses its turn by being left out.
spec fn keeps_turns(openings: [Opening], receipt: Receipt, deliveries: [Delivery]) -> Bool {
  has_firm_rooms(openings, receipt, deliveries) and every at in 0..deliveries.size {
    if is_open(at, :all, receipt, deliveries) and not has_opening(openings, at) {
      is_out_of_reach(at, openings, receipt, deliveries)
    }
  }
}

// Each opening's promise gained its part of `good`, and no other gained any.
spec fn has_given(
  openings: [Opening],
  good: [records.Units],
  before: [Delivery],
  after: [Delivery],
) -> Bool {
  before.size == after.size
    and good.size == openings.size
    and (every i, one in openings {
      0 <= one.at < after.size and after[one.at].accepted == before[one.at].accepted + good[i]
    })
    and every at, delivery in after {
      delivery.accepted == before[at].accepted or has_opening(openings, at)
    }
}

// The good units that a receipt gave to promises, if `left` of its units were left over.
spec fn good_taken(receipt: Receipt, rejected: Int, left: Int) -> Int {
  if left < receipt.quantity { receipt.quantity - rejected - left } else { 0 }
}

// A promise gained nothing but units of this receipt.
spec fn gained_from(receipt: Receipt, before: Delivery, after: Delivery) -> Bool {
  gained = after.accepted - before.accepted
  gained >= 0
    and (gained == 0 or before.commitment.is_of(receipt.order, receipt.item))
    and (every day: Date {
      accepted_by(day, after) - accepted_by(day, before)
        == if receipt.date <= day { gained } else { 0 }
    })
    and every fill in after.fills {
      before.fills.has(fill) or (fill.receipt == receipt and fill.accepted <= gained)
    }
}

// If the promise at `second` gained, the one at `first` has what it had to get before that.
spec fn gained_after(
  first: Int,
  second: Int,
  day: Date,
  before: [Delivery],
  after: [Delivery],
) -> Bool {
  other = after.get(first) else return true
  served = after.get(second) else return true
  had = before.get(second) else return false
  is_first = is_ahead(commitments_of(after), first, second, day)
  is_past_firm = served.accepted > served.commitment.firm_units()
  if served.accepted > had.accepted
      and other.commitment.is_of(served.commitment.promise.order, served.commitment.item) {
    (if is_first or is_past_firm { other.accepted >= other.commitment.firm_on(day) })
      and if is_first and is_past_firm { other.accepted >= other.commitment.needed_on(day) }
  } else {
    true
  }
}

spec fn gained_in_turn(day: Date, before: [Delivery], after: [Delivery]) -> Bool {
  before.size == after.size and every second in 0..after.size {
    every first in 0..after.size { gained_after(first, second, day, before, after) }
  }
}

spec fn credits_gained(
  receipt: Receipt,
  units: Int,
  before: [Delivery],
  after: [Delivery],
) -> Bool {
  every day: Date {
    every goods: (Text, Text) {
      credited_by(day, after, goods.0, goods.1) - credited_by(day, before, goods.0, goods.1)
        == if receipt.date <= day and receipt.order == goods.0 and receipt.item == goods.1 {
          units
        } else {
          0
        }
    }
  }
}

// What `apply` does to the promises, whatever their turns.
spec fn all_gained_from(receipt: Receipt, before: [Delivery], after: [Delivery]) -> Bool {
  before.size == after.size and every at, delivery in after {
    delivery.commitment == before[at].commitment and gained_from(receipt, before[at], delivery)
  }
}

proof fn given_in_turn(
  receipt: Receipt,
  rejected: records.Units,
  openings: [Opening],
  good: [records.Units],
  before: [Delivery],
  after: [Delivery],
) {
  require commitments_of(after) == commitments_of(before), has_given(openings, good, before, after)
  require are_openings(openings, receipt, before), keeps_turns(openings, receipt, before)
  require takes_in_turn(openings, good, receipt.quantity - rejected, :firm)
  claim gained_in_turn(receipt.date, before, after)

  prove every second in 0..after.size {
    every first in 0..after.size { gained_after(first, second, receipt.date, before, after) }
  } by {
    prove after[first].commitment == before[first].commitment
    prove after[first].accepted >= before[first].accepted
  }
}

proof fn fill_is_in_turn(
  receipt: Receipt,
  before: [Delivery],
  after: [Delivery],
  first: Int,
  second: Int,
  fill: Fill,
) {
  require all_gained_from(receipt, before, after), gained_in_turn(receipt.date, before, after)
  require fills_in_turn(before), comes_last(receipt, before)
  require 0 <= first < after.size, 0 <= second < after.size, after[second].fills.has(fill)
  require fill.accepted > 0, is_ahead(commitments_of(after), first, second, fill.receipt.date)
  claim has_given_way_to(after[first], after[second], fill.receipt.date)

  prove gained_from(receipt, before[first], after[first])
  prove gained_from(receipt, before[second], after[second])
  prove gained_after(first, second, receipt.date, before, after)
  prove accepted_by(receipt.date, before[first]) == before[first].accepted
    or not before[first].commitment.is_of(receipt.order, receipt.item)
  prove accepted_by(receipt.date, before[second]) == before[second].accepted
    or not before[second].commitment.is_of(receipt.order, receipt.item)

  if before[second].fills.has(fill) {
    prove is_ahead(commitments_of(before), first, second, fill.receipt.date)
  }
}

proof fn still_in_turn(receipt: Receipt, before: [Delivery], after: [Delivery]) {
  require all_gained_from(receipt, before, after), gained_in_turn(receipt.date, before, after)
  require fills_in_turn(before), comes_last(receipt, before)
  claim fills_in_turn(after)

  prove every second, served in after {
    every fill in served.fills {
      every first, other in after {
        if fill.accepted > 0 and is_ahead(commitments_of(after), first, second, fill.receipt.date) {
          has_given_way_to(other, served, fill.receipt.date)
        }
      }
    }
  } by {
    fill_is_in_turn(receipt, before, after, first, second, fill)
  }
}

proof fn waiting_units_come_last_on(
  receipt: Receipt,
  before: [Delivery],
  after: [Delivery],
  first: Int,
  second: Int,
  day: Date,
) {
  require all_gained_from(receipt, before, after), gained_in_turn(receipt.date, before, after)
  require waiting_units_come_last(before), comes_last(receipt, before)
  require 0 <= first < after.size, 0 <= second < after.size
  require accepted_by(day, after[second]) > after[second].commitment.firm_units()
  require after[first].commitment.is_of(
    after[second].commitment.promise.order,
    after[second].commitment.item,
  )
  claim accepted_by(day, after[first]) >= after[first].commitment.firm_on(day)

  if receipt.date <= day and after[second].accepted > before[second].accepted {
    prove accepted_by(day, before[first]) == before[first].accepted
  }
}

proof fn waiting_units_still_come_last(receipt: Receipt, before: [Delivery], after: [Delivery]) {
  require all_gained_from(receipt, before, after), gained_in_turn(receipt.date, before, after)
  require waiting_units_come_last(before), comes_last(receipt, before)
  claim waiting_units_come_last(after)

  prove every second, served in after {
    every first, other in after {
      every day: Date {
        if accepted_by(day, served) > served.commitment.firm_units()
            and other.commitment.is_of(served.commitment.promise.order, served.commitment.item) {
          accepted_by(day, other) >= other.commitment.firm_on(day)
        }
      }
    }
  } by {
    waiting_units_come_last_on(receipt, before, after, first, second, day)
  }
}

// The receipt at `at` gave `taken` good units, which is all that it had unless every promise is
// full.
proof fn still_uses_what_came(
  receipts: [Receipt],
  at: Int,
  rejections: [Rejection],
  taken: Int,
  before: [Delivery],
  after: [Delivery],
) {
  require 0 <= at < receipts.size, uses_what_came(before, receipts[..at], rejections)
  require all_gained_from(receipts[at], before, after), comes_last(receipts[at], before)
  require credits_gained(receipts[at], taken, before, after)
  require taken == good_units(receipts[at], rejections) or is_spare(receipts[at], after)
  claim uses_what_came(after, receipts[..at + 1], rejections)

  prove every i, delivery in after {
    every day: Date {
      if not is_full_by(day, delivery) {
        credited_by(day, after, delivery.commitment.promise.order, delivery.commitment.item)
          == good_arrived_by(
            day,
            receipts[..at + 1],
            rejections,
            delivery.commitment.promise.order,
            delivery.commitment.item,
          )
      }
    }
  } by {
    open_promise_loses_nothing(receipts, at, rejections, taken, before, after, i, day)
  }
}

proof fn open_promise_loses_nothing(
  receipts: [Receipt],
  at: Int,
  rejections: [Rejection],
  taken: Int,
  before: [Delivery],
  after: [Delivery],
  open: Int,
  day: Date,
) {
  require 0 <= at < receipts.size, uses_what_came(before, receipts[..at], rejections)
  require all_gained_from(receipts[at], before, after), comes_last(receipts[at], before)
  require credits_gained(receipts[at], taken, before, after)
  require taken == good_units(receipts[at], rejections) or is_spare(receipts[at], after)
  require 0 <= open < after.size, not is_full_by(day, after[open])

  spec owed = after[open].commitment
  claim credited_by(day, after, owed.promise.order, owed.item)
    == good_arrived_by(day, receipts[..at + 1], rejections, owed.promise.order, owed.item)

  spec receipt = receipts[at]
  spec goods: (Text, Text) = (owed.promise.order, owed.item)
  prove gained_from(receipt, before[open], after[open])
  prove not is_full_by(day, before[open])
  prove credited_by(day, before, goods.0, goods.1)
    == good_arrived_by(day, receipts[..at], rejections, goods.0, goods.1)
}
