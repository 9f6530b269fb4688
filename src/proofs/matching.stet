// Why the promises for an order and item fill up one after another.
part of matching

// Each promise for this order and item has its share of `arrived` good units.
spec fn shares_out(deliveries: [Delivery], order: Str, item: Str, arrived: Int) -> Bool {
  every at, delivery in deliveries {
    if delivery.commitment.is_of(order, item) {
      delivery.accepted == share_of(commitments_of(deliveries), at, arrived)
    }
  }
}

spec fn is_grouped(owed: [Commitment]) -> Bool {
  every later in 0..owed.size {
    every earlier in 0..later { owed[earlier].goods() <= owed[later].goods() }
  }
}

proof fn ahead_grows(owed: [Commitment], order: Str, item: Str, earlier: Int, later: Int) {
  require 0 <= earlier < later <= owed.size
  claim units_owed(owed[..earlier], order, item) + units_owed([owed[earlier]], order, item)
    <= units_owed(owed[..later], order, item)
}

// If the promises before `at` are full, then at least their units have arrived.
proof fn full_promises_arrived(owed: [Commitment], order: Str, item: Str, at: Int, arrived: Int) {
  require 0 <= at <= owed.size, arrived >= 0
  require every earlier in 0..at {
    if owed[earlier].is_of(order, item) {
      share_of(owed, earlier, arrived) == owed[earlier].promise.quantity
    }
  }

  claim units_owed(owed[..at], order, item) <= arrived

  if at > 0 { full_promises_arrived(owed, order, item, at - 1, arrived) }
}

// The search for this receipt's first open promise goes past this one.
spec fn is_passed(delivery: Delivery, receipt: Receipt) -> Bool {
  owed = delivery.commitment
  owed.goods() < (receipt.order[..], receipt.item[..])
    or (owed.is_of(receipt.order, receipt.item) and delivery.accepted == owed.promise.quantity)
}

proof fn full_come_first(deliveries: [Delivery], receipt: Receipt, arrived: Int) {
  require is_grouped(commitments_of(deliveries))
  require shares_out(deliveries, receipt.order, receipt.item, arrived)
  claim deliveries.is_partitioned(delivery => is_passed(delivery, receipt))

  prove every later in 0..deliveries.size {
    every earlier in 0..later {
      is_passed(deliveries[earlier], receipt) or not is_passed(deliveries[later], receipt)
    }
  } by {
    ahead_grows(commitments_of(deliveries), receipt.order, receipt.item, earlier, later)
  }
}

// A promise gained nothing but units of this receipt, and the good ones are punctual if it was.
spec fn gained_from(receipt: Receipt, before: Delivery, after: Delivery) -> Bool {
  gained = after.accepted - before.accepted
  is_punctual = receipt.date <= before.commitment.due.on_time_by
  gained >= 0
    and punctual_units(after) - punctual_units(before) == (if is_punctual { gained } else { 0 })
    and every fill in after.fills { fill.receipt == receipt or before.fills.has(fill) }
}
