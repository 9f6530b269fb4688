// What has to be true of a trace, in terms of the receipts and rejections that were loaded.
part of matching

pub spec fn commitments_of(deliveries: [Delivery]) -> [Commitment] {
  deliveries.map(delivery => delivery.commitment)
}

pub spec fn units_applied(deliveries: [Delivery], id: Text) -> Int {
  deliveries.sum(delivery => units_in(delivery.fills, id))
}

pub spec fn units_in(fills: [Fill], id: Text) -> Int {
  fills.sum(fill => if fill.receipt.receipt == id { fill.accepted + fill.rejected } else { 0 })
}

pub spec fn units_unapplied(unapplied: [Unapplied], id: Text) -> Int {
  unapplied.sum(part => if part.receipt.receipt == id { Int(part.units) } else { 0 })
}

pub spec fn units_received(receipts: [Receipt], id: Text) -> Int {
  receipts.sum(receipt => if receipt.receipt == id { Int(receipt.quantity) } else { 0 })
}

// Each receipt's units are all accounted for, and none of them twice.
pub spec fn accounts_for(traced: Trace, receipts: [Receipt]) -> Bool {
  every id: Text {
    units_applied(traced.deliveries, id) + units_unapplied(traced.unapplied, id)
      == units_received(receipts, id)
  }
}

pub spec fn applied_as_good(deliveries: [Delivery], id: Text) -> Int {
  deliveries.sum(delivery => good_in(delivery.fills, id))
}

pub spec fn good_in(fills: [Fill], id: Text) -> Int {
  fills.sum(fill => if fill.receipt.receipt == id { Int(fill.accepted) } else { 0 })
}

pub spec fn good_units(receipt: Receipt, rejections: [Rejection]) -> Int {
  receipt.quantity - units_rejected(rejections, receipt.receipt)
}

// No rejected unit is credited as a good one. If any of the receipt was applied, then all of its
// rejected units count as defects, and none of its good ones does.
pub spec fn keeps_defects(
  deliveries: [Delivery],
  receipt: Receipt,
  rejections: [Rejection],
) -> Bool {
  applied = units_applied(deliveries, receipt.receipt)
  good = applied_as_good(deliveries, receipt.receipt)
  good <= good_units(receipt, rejections)
    and applied - good == if applied == 0 { 0 } else { units_rejected(rejections, receipt.receipt) }
}

pub spec fn Commitment.is_of(self, order: Str, item: Str) -> Bool {
  @promise.order == order and @item == item
}

// The good units of an order and item that these receipts brought.
pub spec fn good_arrived(
  receipts: [Receipt],
  rejections: [Rejection],
  order: Str,
  item: Str,
) -> Int {
  receipts.sum(receipt => if receipt.order == order and receipt.item == item {
    good_units(receipt, rejections)
  } else {
    0
  })
}

// The same, of the receipts up to and including `day`.
pub spec fn good_arrived_by(
  day: Date,
  receipts: [Receipt],
  rejections: [Rejection],
  order: Str,
  item: Str,
) -> Int {
  receipts.sum(
    receipt => if receipt.date <= day and receipt.order == order and receipt.item == item {
      good_units(receipt, rejections)
    } else {
      0
    }
  )
}

pub spec fn units_owed(owed: [Commitment], order: Str, item: Str) -> Int {
  owed.sum(one => if one.is_of(order, item) { Int(one.promise.quantity) } else { 0 })
}

// Of `arrived` good units of its order and item, the promise at `at` gets what those before it
// leave.
pub spec fn share_of(owed: [Commitment], at: Int, arrived: Int) -> Int {
  one = owed.get(at) else return 0
  ahead = units_owed(owed[..at], one.promise.order, one.item)
  min(max(arrived - ahead, 0), one.promise.quantity)
}

// Of two promises for the same order and item, the one that's wanted first comes first.
pub spec fn is_in_turn(owed: [Commitment]) -> Bool {
  every at, later in owed {
    every earlier in owed[..at] {
      if earlier.is_of(later.promise.order, later.item) {
        (earlier.due.wanted_by, earlier.promise.line, earlier.promise.installment)
          <= (later.due.wanted_by, later.promise.line, later.promise.installment)
      }
    }
  }
}

// Each promise has its share of all the good units that came.
pub spec fn fills_in_turn(
  deliveries: [Delivery],
  receipts: [Receipt],
  rejections: [Rejection],
) -> Bool {
  every at, delivery in deliveries {
    owed = delivery.commitment
    arrived = good_arrived(receipts, rejections, owed.promise.order, owed.item)
    delivery.accepted == share_of(commitments_of(deliveries), at, arrived)
  }
}

pub spec fn punctual_units(delivery: Delivery) -> Int {
  delivery.fills.sum(fill => if fill.receipt.date <= delivery.commitment.due.on_time_by {
    Int(fill.accepted)
  } else {
    0
  })
}

// A promise's punctual units are its share of the good units that had come by its due date.
pub spec fn credits_punctual_units(
  deliveries: [Delivery],
  receipts: [Receipt],
  rejections: [Rejection],
) -> Bool {
  every at, delivery in deliveries {
    owed = delivery.commitment
    arrived =
      good_arrived_by(owed.due.on_time_by, receipts, rejections, owed.promise.order, owed.item)
    punctual_units(delivery) == share_of(commitments_of(deliveries), at, arrived)
  }
}

// Units are listed as unapplied only if no promise is still waiting for them.
pub spec fn is_spare(receipt: Receipt, deliveries: [Delivery]) -> Bool {
  every delivery in deliveries {
    if delivery.commitment.is_of(receipt.order, receipt.item) {
      delivery.accepted == delivery.commitment.promise.quantity
    }
  }
}

// The trace shows each receipt as it was loaded, with its own date, order and item.
pub spec fn quotes_receipts(traced: Trace, receipts: [Receipt]) -> Bool {
  (every delivery in traced.deliveries {
    every fill in delivery.fills { receipts.has(fill.receipt) }
  }) and every part in traced.unapplied { receipts.has(part.receipt) }
}
