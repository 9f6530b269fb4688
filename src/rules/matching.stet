// What has to be true of a trace, in terms of the receipts and rejections that were loaded.
part of matching

pub spec fn commitments_of(deliveries: [Delivery]) -> [Commitment] {
  deliveries.map(delivery => delivery.commitment)
}

pub spec fn units_applied(deliveries: [Delivery], id: Text) -> Int {
  deliveries.sum(delivery => units_in(delivery.fills, id))
}

pub spec fn units_in(fills: [Fill], id: Text) -> Int {
  fills.sum(fill => if fill.receipt.receipt == id { fill.accepted + fill.rejected } else { 0 })
}

pub spec fn units_unapplied(unapplied: [Unapplied], id: Text) -> Int {
  unapplied.sum(part => if part.receipt.receipt == id { Int(part.units) } else { 0 })
}

pub spec fn units_received(receipts: [Receipt], id: Text) -> Int {
  receipts.sum(receipt => if receipt.receipt == id { Int(receipt.quantity) } else { 0 })
}

// Each receipt's units are all accounted for, and none of them twice.
pub spec fn accounts_for(traced: Trace, receipts: [Receipt]) -> Bool {
  every id: Text {
    units_applied(traced.deliveries, id) + units_unapplied(traced.unapplied, id)
      == units_received(receipts, id)
  }
}

pub spec fn applied_as_good(deliveries: [Delivery], id: Text) -> Int {
  deliveries.sum(delivery => good_in(delivery.fills, id))
}

pub spec fn good_in(fills: [Fill], id: Text) -> Int {
  fills.sum(fill => if fill.receipt.receipt == id { Int(fill.accepted) } else { 0 })
}

pub spec fn good_units(receipt: Receipt, rejections: [Rejection]) -> Int {
  receipt.quantity - units_rejected(rejections, receipt.receipt)
}

// No rejected unit is credited as a good one. If any of the receipt was applied, then all of its
// rejected units count as defects, and none of its good ones does.
pub spec fn keeps_defects(
  deliveries: [Delivery],
  receipt: Receipt,
  rejections: [Rejection],
) -> Bool {
  applied = units_applied(deliveries, receipt.receipt)
  good = applied_as_good(deliveries, receipt.receipt)
  good <= good_units(receipt, rejections)
    and applied - good == if applied == 0 { 0 } else { units_rejected(rejections, receipt.receipt) }
}

pub spec fn Commitment.is_of(self, order: Str, item: Str) -> Bool {
  @promise.order == order and @item == item
}

// The good units of an order and item that had come by the end of `day`.
pub spec fn good_arrived_by(
  day: Date,
  receipts: [Receipt],
  rejections: [Rejection],
  order: Str,
  item: Str,
) -> Int {
  receipts.sum(
    receipt => if receipt.date <= day and receipt.order == order and receipt.item == item {
      good_units(receipt, rejections)
    } else {
      0
    }
  )
}

// Of two promises for the same order and item, the one that's wanted first is listed first.
pub spec fn is_in_turn(owed: [Commitment]) -> Bool {
  every at, later in owed {
    every earlier in owed[..at] {
      if earlier.is_of(later.promise.order, later.item) {
        (earlier.due.wanted_by, earlier.promise.line, earlier.promise.installment)
          <= (later.due.wanted_by, later.promise.line, later.promise.installment)
      }
    }
  }
}

// The date by which a promise queues on `day`.
pub spec fn Commitment.turn_on(self, day: Date) -> Date {
  if day <= @due.on_time_by { @due.on_time_by } else { @due.wanted_by }
}

// On `day`, the promise at `first` is served before the one at `second`.
pub spec fn is_ahead(owed: [Commitment], first: Int, second: Int, day: Date) -> Bool {
  one = owed.get(first) else return false
  other = owed.get(second) else return false
  one.is_of(other.promise.order, other.item)
    and (one.turn_on(day), first) < (other.turn_on(day), second)
}

pub spec fn accepted_by(day: Date, delivery: Delivery) -> Int {
  delivery.fills.sum(fill => if fill.receipt.date <= day { Int(fill.accepted) } else { 0 })
}

pub spec fn punctual_units(delivery: Delivery) -> Int {
  accepted_by(delivery.commitment.due.on_time_by, delivery)
}

// The good units that make a promise full on `day`. Charged cancellations count from the day after
// their own date or the due date, whichever is later.
pub spec fn Commitment.needed_on(self, day: Date) -> Int {
  @promise.quantity - if day <= @due.on_time_by { 0 } else { @charges.units_before(day) }
}

pub spec fn is_full_by(day: Date, delivery: Delivery) -> Bool {
  accepted_by(day, delivery) >= delivery.commitment.needed_on(day)
}

// All but its waiting units, which are those that were charged by the due date.
pub spec fn Commitment.firm_units(self) -> Int {
  max(@promise.quantity - @charges.units_through(@due.on_time_by), 0)
}

// The good units that it needs on `day`, leaving out the waiting ones.
pub spec fn Commitment.firm_on(self, day: Date) -> Int { min(@firm_units(), @needed_on(day)) }

// Waiting units get no good unit while firm units of that order and item are open.
pub spec fn waiting_units_come_last(deliveries: [Delivery]) -> Bool {
  every served in deliveries {
    every other in deliveries {
      every day: Date {
        if accepted_by(day, served) > served.commitment.firm_units()
            and other.commitment.is_of(served.commitment.promise.order, served.commitment.item) {
          accepted_by(day, other) >= other.commitment.firm_on(day)
        }
      }
    }
  }
}

// A promise that's full takes no unit, good or rejected, and none takes more good ones than it
// needs.
pub spec fn takes_only_what_it_needs(owed: Commitment, fills: [Fill]) -> Bool {
  every at, fill in fills {
    room = owed.needed_on(fill.receipt.date) - fills[..at].sum(earlier => earlier.accepted)
    room > 0 and fill.accepted <= room
  }
}

// On `day`, `served` has given way to `other`, which is ahead of it. Its firm units give way only
// to the other's firm ones, and its waiting units give way to all.
pub spec fn has_given_way_to(other: Delivery, served: Delivery, day: Date) -> Bool {
  if accepted_by(day, served) > served.commitment.firm_units() { return is_full_by(day, other) }
  accepted_by(day, other) >= other.commitment.firm_on(day)
}

// No promise gets a good unit while one that's ahead of it is left open.
pub spec fn fills_in_turn(deliveries: [Delivery]) -> Bool {
  every second, served in deliveries {
    every fill in served.fills {
      every first, other in deliveries {
        day = fill.receipt.date
        if fill.accepted > 0 and is_ahead(commitments_of(deliveries), first, second, day) {
          has_given_way_to(other, served, day)
        }
      }
    }
  }
}

pub spec fn credited_by(day: Date, deliveries: [Delivery], order: Str, item: Str) -> Int {
  deliveries.sum(delivery => if delivery.commitment.is_of(order, item) {
    accepted_by(day, delivery)
  } else {
    0
  })
}

// For as long as a promise is open, the promises for its order and item are credited with exactly
// the good units that have come.
pub spec fn uses_what_came(
  deliveries: [Delivery],
  receipts: [Receipt],
  rejections: [Rejection],
) -> Bool {
  every delivery in deliveries {
    every day: Date {
      owed = delivery.commitment
      is_full_by(day, delivery)
        or credited_by(day, deliveries, owed.promise.order, owed.item)
          == good_arrived_by(day, receipts, rejections, owed.promise.order, owed.item)
    }
  }
}

// Units are listed as unapplied only if no promise for their order and item is still open.
pub spec fn is_spare(receipt: Receipt, deliveries: [Delivery]) -> Bool {
  every delivery in deliveries {
    if delivery.commitment.is_of(receipt.order, receipt.item) {
      delivery.accepted >= delivery.commitment.needed_on(receipt.date)
    }
  }
}

// The trace shows each receipt as it was loaded, with its own date, order and item.
pub spec fn quotes_receipts(traced: Trace, receipts: [Receipt]) -> Bool {
  (every delivery in traced.deliveries {
    every fill in delivery.fills { receipts.has(fill.receipt) }
  }) and every part in traced.unapplied { receipts.has(part.receipt) }
}
