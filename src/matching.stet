// Applies receipts to the promises that they fulfill.
//
// A promise is *open* until it's full. Its units that were charged by its due date are *waiting*
// units, which come behind all others of their order and item, and the rest are *firm*.
part queue, spares, rules/matching, proofs/matching

import time { Date }
import ./charges { Charges }
import ./portions {
  Opening, Tier, firm_total, portions, room_total, shares, takes_in_turn, total_in,
}
import ./records {
  OrderLine, Promise, Quantity, Receipt, Rejection, Units, receipts_fit, rejected_by_receipt,
  rejections_fit, units_rejected,
}
import ./schedule { Due }

// A promise, with what its order line, the buyer's requests and its cancellations add to it.
pub data Commitment {
  promise: Promise,  // Its quantity is what's left after the excused units.
  supplier: Text,
  item: Text,
  due: Due,
  charges: Charges = Charges.of([]),
}

// The part of a receipt that went to one promise.
pub data Fill { receipt: Receipt, accepted: Units, rejected: Units }

// A promise, and all that arrived for it.
pub type Delivery {
  pub readonly commitment: Commitment,
  pub readonly fills: List<Fill> = [],
  pub readonly accepted: Units = 0,
}
  claim @accepted == @fills.sum(fill => fill.accepted)
  claim @accepted <= @commitment.promise.quantity
  claim takes_only_what_it_needs(@commitment, @fills)
  claim every fill in @fills {
    fill.receipt.order == @commitment.promise.order and fill.receipt.item == @commitment.item
  }

// Where every received unit went. The deliveries are sorted by order, item and the date that
// they're wanted, and the unapplied units by date and receipt.
pub data Trace { deliveries: List<Delivery>, unapplied: List<Unapplied> }

// Takes the receipts by date, and applies each to the open promises for its order and item,
// starting with the one whose turn is first. Waiting units come last. The records have to be valid.
pub fn trace_receipts(
  lines: [OrderLine],
  commitments: [Commitment],
  receipts: [Receipt],
  rejections: [Rejection],
) -> Trace {
  proved require receipts_fit(receipts), rejections_fit(rejections, receipts)
  claim is_permutation(commitments_of(result.deliveries), commitments)
  claim accounts_for(result, receipts)
  claim quotes_receipts(result, receipts)
  claim every part in result.unapplied { is_spare(part.receipt, result.deliveries) }
  claim every receipt in receipts { keeps_defects(result.deliveries, receipt, rejections) }
  claim is_in_turn(commitments_of(result.deliveries))
  claim fills_in_turn(result.deliveries)
  claim waiting_units_come_last(result.deliveries)
  claim uses_what_came(result.deliveries, receipts, rejections)

  rejected = rejected_by_receipt(rejections)
  var deliveries = empty_deliveries(commitments)
  spec owed = commitments_of(deliveries)
  var queue = Queue.of(deliveries), spares = List<Spare>()
  in_turn = receipts_in_turn(receipts, rejected)
  prove in_turn.all_distinct(receipt => receipt.receipt)
  for at, receipt in in_turn {
    invariant every id: Text {
      units_applied(deliveries, id) + units_spare(spares, id) == units_received(in_turn[..at], id)
    }

    // No two receipts have the same id, so each one's units are applied in its own turn alone.
    invariant every done in in_turn[..at] { keeps_defects(deliveries, done, rejections) }
    invariant every later in in_turn[at..] {
      units_applied(deliveries, later.receipt) == 0
        and applied_as_good(deliveries, later.receipt) == 0
    }

    invariant every delivery in deliveries {
      every fill in delivery.fills { receipts.has(fill.receipt) }
    }

    invariant every spare in spares {
      receipts.has(spare.receipt) and is_spare(spare.receipt, deliveries)
    }

    invariant commitments_of(deliveries) == owed and queue.is_valid_for(owed)
    invariant every later in in_turn[at..] { comes_last(later, deliveries) }
    invariant every later in in_turn[at..] { queue.skips_only_passed(later, deliveries) }
    invariant fills_in_turn(deliveries)
    invariant waiting_units_come_last(deliveries)
    invariant uses_what_came(deliveries, in_turn[..at], rejections)

    queue.advance_to(receipt, deliveries)
    bad = rejected.get(receipt.receipt) else 0
    openings = queue.openings_for(receipt, deliveries, first_tier(receipt, bad))
    spec before = deliveries
    left = apply(edit deliveries, openings, receipt, bad)
    spec taken = good_taken(receipt, units_rejected(rejections, receipt.receipt), left)
    proof still_in_turn(receipt, before, deliveries)
    proof waiting_units_still_come_last(receipt, before, deliveries)
    proof still_uses_what_came(in_turn, at, rejections, taken, before, deliveries)
    if left > 0 { spares.push(Spare { receipt, units: left }) }
  }

  spares.sort_by(spare => (spare.receipt.date, spare.receipt.receipt[..]))
  Trace { deliveries, unapplied: with_reasons(spares, lines) }
}

fn empty_deliveries(commitments: [Commitment]) -> List<Delivery> {
  claim is_permutation(commitments_of(result), commitments)
  claim is_in_turn(commitments_of(result))
  claim every delivery in result { delivery.fills.size == 0 }

  var deliveries = commitments.map(commitment => Delivery { commitment })
  prove commitments_of(deliveries) == commitments
  deliveries.sort_by(delivery => delivery.commitment.place())
  deliveries
}

// `rejected` has the rejected units of each receipt that has any.
fn receipts_in_turn(receipts: [Receipt], rejected: Map<Text, Int>) -> List<Receipt> {
  receipts.sorted_by(receipt => {
    rank = rank_in_day(receipt, rejected.get(receipt.receipt) else 0)
    (receipt.order[..], receipt.item[..], receipt.date, rank, receipt.receipt[..])
  })
}

// The records don't say which of a day's receipts came first. Those with the most rejected units go
// first, so that their replacements can't fill the order and turn them into surplus. Ids are left
// to order only receipts that score alike.
fn rank_in_day(receipt: Receipt, rejected: Units) -> (Int, Int) {
  if rejected == 0 { (0, 0) } else { (-rejected, receipt.quantity) }
}

// The units that a receipt goes to first. One that's wholly rejected is likely to be the very truck
// that was cancelled, so no unit waits for it.
fn first_tier(receipt: Receipt, rejected: Units) -> Tier {
  if rejected == receipt.quantity { :all } else { :firm }
}

// Returns the number of units that no promise took.
fn apply(
  edit deliveries: [Delivery],
  openings: [Opening],
  receipt: Receipt,
  rejected: Units,
) -> Units {
  require rejected <= receipt.quantity
  proved require are_openings(openings, receipt, deliveries)
  proved require reaches_far_enough(openings, receipt, deliveries)
  proved require rejected == receipt.quantity or keeps_turns(openings, receipt, deliveries)
  claim commitments_of(deliveries) == commitments_of(old deliveries)
  claim every at, delivery in deliveries { gained_from(receipt, (old deliveries)[at], delivery) }
  claim gained_in_turn(receipt.date, old deliveries, deliveries)
  claim every id: Text {
    units_applied(deliveries, id) - units_applied(old deliveries, id)
      == if receipt.receipt == id { receipt.quantity - result } else { 0 }
  }

  claim if result > 0 { is_spare(receipt, deliveries) }

  // Unless it's all left over, what's left is good.
  claim result == receipt.quantity or result <= receipt.quantity - rejected
  claim every id: Text {
    applied_as_good(deliveries, id) - applied_as_good(old deliveries, id)
      == if receipt.receipt == id { good_taken(receipt, rejected, result) } else { 0 }
  }

  claim credits_gained(receipt, good_taken(receipt, rejected, result), old deliveries, deliveries)

  if openings.is_empty() { return receipt.quantity }

  // The promises that the receipt was for bear all its rejected units, so that shipping spares
  // doesn't hide defects.
  tier = first_tier(receipt, rejected)
  good = portions(openings, receipt.quantity - rejected, tier)
  bad = shares(rejected, portions(openings, receipt.quantity, tier))
  var left: Units = receipt.quantity
  spec before = deliveries
  for i, opening in openings {
    // The promises have gained just the units that this receipt has given up.
    invariant left == receipt.quantity - good[..i].sum() - bad[..i].sum()
    invariant every id: Text {
      units_applied(deliveries, id) - units_applied(before, id)
        == if receipt.receipt == id { receipt.quantity - left } else { 0 }
    }

    invariant every id: Text {
      applied_as_good(deliveries, id) - applied_as_good(before, id)
        == if receipt.receipt == id { good[..i].sum() } else { 0 }
    }

    invariant credits_gained(receipt, good[..i].sum(), before, deliveries)
    invariant commitments_of(deliveries) == commitments_of(before)
    invariant every at, delivery in deliveries { gained_from(receipt, before[at], delivery) }
    invariant has_given(openings[..i], good[..i], before, deliveries)

    if good[i] + bad[i] == 0 { continue }
    deliveries[opening.at].add(Fill { receipt, accepted: good[i], rejected: bad[i] })
    left -= good[i] + bad[i]
  }

  prove gained_in_turn(receipt.date, before, deliveries) by {
    if rejected < receipt.quantity {
      given_in_turn(receipt, rejected, openings, good, before, deliveries)
    }
  }

  left
}

fn goods_in(receipt: Receipt) -> (Str, Str) { (receipt.order, receipt.item) }

fn Commitment.goods(self) -> (Str, Str) { (@promise.order, @item) }

fn Commitment.place(self) -> (Str, Str, Date, Int, Int) {
  (@promise.order, @item, @due.wanted_by, @promise.line, @promise.installment)
}

// The order in which a report lists promises.
pub fn Commitment.place_in_list(self) -> (Str, Str, Int, Int) {
  (@supplier, @promise.order, @promise.line, @promise.installment)
}

fn Delivery.add(edit self, take fill: Fill) {
  proved require @accepted < @commitment.needed_on(fill.receipt.date)
  proved require @accepted + fill.accepted <= @commitment.needed_on(fill.receipt.date)
  proved require fill.receipt.order == @commitment.promise.order
  proved require fill.receipt.item == @commitment.item

  @accepted += fill.accepted
  @fills.push(fill)
}

// The good units that would make it full on `day`. A charged cancellation counts once both its own
// date and the due date have passed, and takes away nothing that had come.
fn Delivery.room_on(self, day: Date) -> Units {
  claim result == max(@commitment.needed_on(day) - @accepted, 0)

  if day <= @commitment.due.on_time_by { return @missing() }
  max(@missing() - @commitment.charges.before(day), 0)
}

fn Delivery.room_in(self, tier: Tier, day: Date) -> Units {
  claim result == max(@commitment.needed_in(tier, day) - @accepted, 0)

  room = @room_on(day)
  if tier is :all { return room }
  min(room, max(@missing() - @commitment.charges.through(@commitment.due.on_time_by), 0))
}

// The good units that were due and never came, including any that were cancelled and charged.
pub fn Delivery.missing(self) -> Units { @commitment.promise.quantity - @accepted }

// The missing units that were cancelled and charged.
pub fn Delivery.charged(self) -> Units { min(@commitment.charges.total(), @missing()) }

// The missing units that weren't cancelled.
pub fn Delivery.still_owed(self) -> Units { @missing() - @charged() }

pub fn Delivery.rejected(self) -> Units { @fills.sum(fill => fill.rejected) }

// The good units that arrived by the due date.
pub fn Delivery.on_time(self) -> Units {
  claim result == punctual_units(self)

  @fills.sum(fill => if fill.receipt.date <= @commitment.due.on_time_by {
    fill.accepted
  } else {
    0
  })
}
