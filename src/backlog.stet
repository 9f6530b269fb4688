// Finds the postponements that came when there was nothing left to postpone.
import time { Date }
import ./matching { Commitment, good_arrived_by }
import ./records { Receipt, Rejection, rejected_by_receipt }
import ./schedule { Due }

// The units of this promise's order and item that were due by its due date, with its own. Charged
// units count, even waiting ones.
pub spec fn firm_and_waiting_due_with(owed: Commitment, all: [Commitment]) -> Int {
  all.sum(
    other => if other.is_of(owed.promise.order, owed.item)
        and other.due.on_time_by <= owed.due.on_time_by {
      Int(other.promise.quantity)
    } else {
      0
    }
  )
}

// On this promise's due date, the supplier had delivered all that was due of its order and item.
pub spec fn was_met(
  owed: Commitment,
  all: [Commitment],
  receipts: [Receipt],
  rejections: [Rejection],
) -> Bool {
  good_arrived_by(owed.due.on_time_by, receipts, rejections, owed.promise.order, owed.item)
    >= firm_and_waiting_due_with(owed, all)
}

// Each promise that was met is wanted on its due date, and nothing else has changed.
pub spec fn drops_just_the_needless(
  before: [Commitment],
  after: [Commitment],
  receipts: [Receipt],
  rejections: [Rejection],
) -> Bool {
  after.size == before.size and every at, one in after {
    asked = before[at]
    wanted_by = if was_met(asked, before, receipts, rejections) {
      asked.due.on_time_by
    } else {
      asked.due.wanted_by
    }

    one == Commitment { ..asked, due: Due { ..asked.due, wanted_by } }
  }
}

// A postponement that comes after the due date moves a promise to a later period, and behind those
// that were due on the same day. Neither is right if the promise had been met, so this leaves it
// wanted on its due date.
pub fn drop_needless_postponements(
  take owed: List<Commitment>,
  receipts: [Receipt],
  rejections: [Rejection],
) -> List<Commitment> {
  claim drops_just_the_needless(old owed, result, receipts, rejections)

  orders = Set.of(owed.filter(one => is_postponed_late(one)).map(one => Text(one.promise.order)))
  entries = entries_of(orders, owed, receipts, rejections)
  backlog = backlog_by_day(entries)
  prove every one in owed {
    if is_postponed_late(one) { orders.has(one.promise.order) }
  }

  var settled = owed
  for edit one in settled {
    if not is_postponed_late(one) { continue }
    overdue = backlog.get((one.promise.order, one.item, one.due.on_time_by))
      else panic("each of the order's promises has an entry")
    if overdue <= 0 { one.due.wanted_by = one.due.on_time_by }
  }

  settled
}

fn is_postponed_late(owed: Commitment) -> Bool { owed.due.wanted_by != owed.due.on_time_by }

// Units that fell due, or if it's negative, good units that arrived.
data Entry { order: Text, item: Text, date: Date, units: Int }

spec fn overdue_on(day: Date, entries: [Entry], order: Str, item: Str) -> Int {
  entries.sum(entry => if entry.order == order and entry.item == item and entry.date <= day {
    entry.units
  } else {
    0
  })
}

// Few orders are postponed late, so the others are left out for speed.
fn entries_of(
  orders: Set<Text>,
  owed: [Commitment],
  receipts: [Receipt],
  rejections: [Rejection],
) -> List<Entry> {
  claim every one in owed {
    if orders.has(one.promise.order) {
      overdue_on(one.due.on_time_by, result, one.promise.order, one.item)
        == firm_and_waiting_due_with(one, owed)
          - good_arrived_by(one.due.on_time_by, receipts, rejections, one.promise.order, one.item)
    }
  }

  rejected = rejected_by_receipt(rejections)
  fell_due = owed.filter(one => orders.has(one.promise.order)).map(one => Entry {
    order: one.promise.order,
    item: one.item,
    date: one.due.on_time_by,
    units: one.promise.quantity,
  })

  arrived = receipts.filter(receipt => orders.has(receipt.order)).map(receipt => Entry {
    order: receipt.order,
    item: receipt.item,
    date: receipt.date,
    units: (rejected.get(receipt.receipt) else 0) - receipt.quantity,
  })

  prove every one in owed {
    if orders.has(one.promise.order) {
      overdue_on(one.due.on_time_by, fell_due, one.promise.order, one.item)
        == firm_and_waiting_due_with(one, owed)
    }
  }

  prove every one in owed {
    if orders.has(one.promise.order) {
      overdue_on(one.due.on_time_by, arrived, one.promise.order, one.item)
        == -good_arrived_by(one.due.on_time_by, receipts, rejections, one.promise.order, one.item)
    }
  }

  fell_due + arrived
}

// The units of an order and item that were overdue at the end of each day that has an entry. The
// promises of several lines can add up to more than an Int holds.
fn backlog_by_day(entries: [Entry]) -> Map<(Text, Text, Date), i128> {
  claim every key, units in result { units == overdue_on(key.2, entries, key.0, key.1) }

  var running = Map<(Text, Text), i128>(), by_day = Map<(Text, Text, Date), i128>()
  by_date = entries.sorted_by(entry => entry.date)
  for at, entry in by_date {
    invariant every key, units in by_day {
      units == overdue_on(key.2, by_date[..at], key.0, key.1)
        and any done in by_date[..at] { done.date == key.2 }
    }

    invariant every goods: (Text, Text) {
      (running.get(goods) else 0)
        == by_date[..at].sum(done => if done.order == goods.0 and done.item == goods.1 {
          done.units
        } else {
          0
        })
    }

    edit units = running.get_or_insert((entry.order, entry.item), 0)
    units += entry.units
    by_day[(entry.order, entry.item, entry.date)] = units
  }

  by_day
}
