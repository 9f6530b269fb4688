// Applies receipts to the promises that they fulfill.
part rules/matching, proofs/matching

import time { Date }
import ./records {
  Promise, Quantity, Receipt, Rejection, receipts_fit, rejected_by_receipt, rejections_fit,
  units_rejected,
}
import ./schedule { Due }

pub type Units = Int where it >= 0

// A promise, with what its order line and the buyer's requests add to it.
pub data Commitment { promise: Promise, supplier: Text, item: Text, due: Due }

// The part of a receipt that went to one promise.
pub data Fill { receipt: Receipt, accepted: Units, rejected: Units }

// A promise, and all that arrived for it.
pub type Delivery {
  pub readonly commitment: Commitment,
  pub readonly fills: List<Fill> = [],
  pub readonly accepted: Units = 0,
}
  claim @accepted == @fills.sum(fill => fill.accepted)
  claim @accepted <= @commitment.promise.quantity
  claim every fill in @fills {
    fill.receipt.order == @commitment.promise.order and fill.receipt.item == @commitment.item
  }

pub table Reason | text: Str {
  not_ordered    | "no line has that order and item"
  surplus        | "more than was ordered"
}

// The part of a receipt that no promise took.
pub data Unapplied { receipt: Receipt, units: Quantity, reason: Reason }

// Where every received unit went. The deliveries are sorted by order, item and due date.
pub data Trace { deliveries: List<Delivery>, unapplied: List<Unapplied> }

// Takes the receipts by date, and applies each to the open promises for its order and item,
// starting with the one that's wanted first. The records have to be valid.
pub fn trace_receipts(
  commitments: [Commitment],
  receipts: [Receipt],
  rejections: [Rejection],
) -> Trace {
  proved require receipts_fit(receipts), rejections_fit(rejections, receipts)
  claim is_permutation(commitments_of(result.deliveries), commitments)
  claim accounts_for(result, receipts)
  claim quotes_receipts(result, receipts)
  claim every part in result.unapplied { is_spare(part.receipt, result.deliveries) }
  claim every receipt in receipts { keeps_defects(result.deliveries, receipt, rejections) }
  claim is_in_turn(commitments_of(result.deliveries))
  claim fills_in_turn(result.deliveries, receipts, rejections)
  claim credits_punctual_units(result.deliveries, receipts, rejections)

  rejected = rejected_by_receipt(rejections)
  var deliveries = commitments
    .sorted_by(commitment => commitment.turn())
    .map(commitment => Delivery { commitment })
  spec owed = commitments_of(deliveries)
  prove is_grouped(owed)
  prove is_in_turn(owed)
  var unapplied = List<Unapplied>()
  in_turn = receipts.sorted_by(receipt => {
    (receipt.date, rank_in_day(receipt, rejected.get(receipt.receipt) else 0), receipt.receipt[..])
  })

  prove in_turn.all_distinct(receipt => receipt.receipt)
  for at, receipt in in_turn {
    invariant every id: Text {
      units_applied(deliveries, id) + units_unapplied(unapplied, id)
        == units_received(in_turn[..at], id)
    }

    // No two receipts have the same id, so each one's units are applied in its own turn alone.
    invariant every done in in_turn[..at] { keeps_defects(deliveries, done, rejections) }
    invariant every later in in_turn[at..] {
      units_applied(deliveries, later.receipt) == 0
        and applied_as_good(deliveries, later.receipt) == 0
    }

    invariant every delivery in deliveries {
      every fill in delivery.fills { receipts.has(fill.receipt) }
    }

    invariant every part in unapplied {
      receipts.has(part.receipt) and is_spare(part.receipt, deliveries)
    }

    invariant commitments_of(deliveries) == owed
    invariant fills_in_turn(deliveries, in_turn[..at], rejections)
    invariant credits_punctual_units(deliveries, in_turn[..at], rejections)

    // The receipts are taken by date, so if this one is in time, then so were all before it.
    prove every day: Date {
      if receipt.date <= day {
        good_arrived_by(day, in_turn[..at], rejections, receipt.order, receipt.item)
          == good_arrived(in_turn[..at], rejections, receipt.order, receipt.item)
      }
    }

    spec earlier = good_arrived(in_turn[..at], rejections, receipt.order, receipt.item)
    prove 0
      <= earlier
      <= in_turn[..at].sum(done => Int(done.quantity))
      <= in_turn.sum(done => Int(done.quantity))
      <= Int.max_value()
    left =
      apply(edit deliveries, receipt, rejected.get(receipt.receipt) else 0, proof_only(earlier))
    if left > 0 {
      unapplied.push(Unapplied { receipt, units: left, reason: reason_left(deliveries, receipt) })
    }
  }

  Trace { deliveries, unapplied }
}

// The records don't say which of a day's receipts came first. Those with the most rejected units go
// first, so that their replacements can't fill the order and turn them into surplus. Ids are left
// to order only receipts that score alike.
fn rank_in_day(receipt: Receipt, rejected: Units) -> (Int, Int) {
  if rejected == 0 { (0, 0) } else { (-rejected, receipt.quantity) }
}

// Returns the number of units that no promise took. `earlier` is the number of good units of the
// same order and item that came before.
fn apply(
  edit deliveries: [Delivery],
  receipt: Receipt,
  rejected: Units,
  earlier: ProofOnly<Int>,
) -> Units {
  require rejected <= receipt.quantity
  proved require is_grouped(commitments_of(deliveries))
  proved require earlier >= 0, shares_out(deliveries, receipt.order, receipt.item, earlier)
  claim shares_out(deliveries, receipt.order, receipt.item, earlier + receipt.quantity - rejected)
  claim every at, delivery in deliveries {
    delivery.commitment.is_of(receipt.order, receipt.item) or delivery == (old deliveries)[at]
  }

  claim commitments_of(deliveries) == commitments_of(old deliveries)
  claim every at, delivery in deliveries { gained_from(receipt, (old deliveries)[at], delivery) }
  claim every id: Text {
    units_applied(deliveries, id) - units_applied(old deliveries, id)
      == if receipt.receipt == id { receipt.quantity - result } else { 0 }
  }

  claim if result > 0 { is_spare(receipt, deliveries) }

  // Unless it's all left over, what's left is good.
  claim result == receipt.quantity or result <= receipt.quantity - rejected
  claim every id: Text {
    applied_as_good(deliveries, id) - applied_as_good(old deliveries, id)
      == if receipt.receipt == id and result < receipt.quantity {
        receipt.quantity - rejected - result
      } else {
        0
      }
  }

  var good: Units = receipt.quantity - rejected, bad = rejected
  spec owed = commitments_of(deliveries)
  spec arrived = earlier + good
  proof full_come_first(deliveries, receipt, earlier)
  var at = first_open(deliveries, receipt)
  proof full_promises_arrived(owed, receipt.order, receipt.item, at, earlier)
  while good + bad > 0 and is_for(deliveries, at, receipt) {
    // The promises have gained just the units that this receipt has given up.
    invariant every id: Text {
      units_applied(deliveries, id) - units_applied(old deliveries, id)
        == if receipt.receipt == id { receipt.quantity - good - bad } else { 0 }
    }

    invariant every id: Text {
      applied_as_good(deliveries, id) - applied_as_good(old deliveries, id)
        == if receipt.receipt == id { receipt.quantity - rejected - good } else { 0 }
    }

    // Once a promise has taken anything, no rejected unit gets past the last one.
    invariant good <= receipt.quantity - rejected and bad <= rejected
    invariant bad == 0 or is_for(deliveries, at, receipt) or good + bad == receipt.quantity

    // The promises before `at` have their new shares, and the rest are as they were.
    invariant commitments_of(deliveries) == owed and 0 <= at <= deliveries.size
    invariant every i in at..deliveries.size {
      owed[i].goods() >= (receipt.order[..], receipt.item[..])
    }

    invariant every i, delivery in deliveries {
      if i < at and owed[i].is_of(receipt.order, receipt.item) {
        delivery.accepted == share_of(owed, i, arrived)
      } else {
        delivery == (old deliveries)[i]
      }
    }

    invariant good
      == max(arrived - max(earlier, units_owed(owed[..at], receipt.order, receipt.item)), 0)

    invariant every i, delivery in deliveries {
      gained_from(receipt, (old deliveries)[i], delivery)
    }

    invariant if good > 0 or good + bad == receipt.quantity { is_spare(receipt, deliveries[..at]) }

    room = deliveries[at].missing()
    accepted = min(good, room)

    // Rejected units go where they would have gone if they were good. The last promise takes any
    // that are left, so that shipping spares doesn't hide defects.
    charged = if is_for(deliveries, at + 1, receipt) { min(bad, room - accepted) } else { bad }
    deliveries[at].add(Fill { receipt, accepted, rejected: charged })
    good -= accepted
    bad -= charged
    at += 1
  }

  prove every i in at..owed.size {
    units_owed(owed[..at], receipt.order, receipt.item)
      <= units_owed(owed[..i], receipt.order, receipt.item)
  }

  prove bad == 0 or (good == receipt.quantity - rejected and bad == rejected)
  good + bad
}

// Promises are filled in turn, so those for one order and item that are full come first.
fn first_open(deliveries: [Delivery], receipt: Receipt) -> Int {
  claim 0 <= result <= deliveries.size
  claim if deliveries.is_partitioned(delivery => is_passed(delivery, receipt)) {
    every at, delivery in deliveries { is_passed(delivery, receipt) == (at < result) }
  }

  wanted = (receipt.order[..], receipt.item[..])
  deliveries.partition_point(delivery => {
    goods = delivery.commitment.goods()
    goods < wanted or (goods == wanted and delivery.missing() == 0)
  })
}

fn is_for(deliveries: [Delivery], at: Int, receipt: Receipt) -> Bool {
  deliveries.get(at) is some(delivery)
    and delivery.commitment.promise.order == receipt.order
    and delivery.commitment.item == receipt.item
}

// Units are left only once every promise for them is full.
fn reason_left(deliveries: [Delivery], receipt: Receipt) -> Reason {
  if is_for(deliveries, first_open(deliveries, receipt) - 1, receipt) {
    :surplus
  } else {
    :not_ordered
  }
}

fn Commitment.goods(self) -> (Str, Str) { (@promise.order, @item) }

fn Commitment.turn(self) -> (Str, Str, Date, Int, Int) {
  (@promise.order, @item, @due.wanted_by, @promise.line, @promise.installment)
}

fn Delivery.add(edit self, take fill: Fill) {
  proved require fill.accepted <= @missing()
  proved require fill.receipt.order == @commitment.promise.order
  proved require fill.receipt.item == @commitment.item

  @accepted += fill.accepted
  @fills.push(fill)
}

// The good units that are still owed.
pub fn Delivery.missing(self) -> Units { @commitment.promise.quantity - @accepted }

pub fn Delivery.rejected(self) -> Units { @fills.sum(fill => fill.rejected) }

// The good units that arrived by the due date.
pub fn Delivery.on_time(self) -> Units {
  claim result == punctual_units(self)

  @fills.sum(fill => if fill.receipt.date <= @commitment.due.on_time_by {
    fill.accepted
  } else {
    0
  })
}
