// The order in which promises get receipts. A promise queues by its due date until that has passed,
// and then by the date that it's wanted. So if the buyer postpones it late, it keeps the units that
// came in time, and what's still missing doesn't hold up the promises that are now wanted sooner.
part of matching

// A place in the queue for the delivery at `at`.
data Turn { at: Int, date: Date }

// Whether a turn is the one by which its promise queues on a given day.
type Timing = expired | current | upcoming

fn Turn.timing_on(self, day: Date, due: Due) -> Timing {
  if day <= due.on_time_by {
    if @date == due.on_time_by { :current } else { :upcoming }
  } else {
    if @date == due.wanted_by { :current } else { :expired }
  }
}

// A promise that was postponed late has a turn for each of its dates, and any other has one.
fn turns_of(deliveries: [Delivery]) -> List<Turn> {
  claim is_sorted_queue(result, commitments_of(deliveries))
  claim has_every_turn(result, commitments_of(deliveries))

  var turns = List<Turn>()
  for at, delivery in deliveries {
    invariant every turn in turns { 0 <= turn.at < at }
    invariant turns.all_distinct(turn => (turn.at, turn.date))
    invariant has_every_turn(turns, commitments_of(deliveries)[..at])

    due = delivery.commitment.due
    turns.push(Turn { at, date: due.wanted_by })
    if due.on_time_by != due.wanted_by { turns.push(Turn { at, date: due.on_time_by }) }
  }

  turns.sort_by(turn => (deliveries[turn.at].commitment.goods(), turn.date, turn.at))
  prove turns.all_distinct(turn => (turn.at, turn.date))
  turns
}

// Receipts are taken by order, item and date, so a turn that one has passed is of no use to the
// rest.
fn skip_passed(
  queue: [Turn],
  from: Int,
  deliveries: [Delivery],
  receipt: Receipt,
  tier: Tier,
) -> Int {
  proved require 0 <= from <= queue.size
  proved require is_sorted_queue(queue, commitments_of(deliveries))
  proved require has_every_turn(queue, commitments_of(deliveries))
  proved require every turn in queue[..from] { turn.was_passed(deliveries, receipt, tier) }
  claim from <= result <= queue.size
  claim every turn in queue[..result] { turn.was_passed(deliveries, receipt, tier) }
  claim if tier is :all { is_queue_for(receipt, queue[result..], deliveries) }

  var head = from
  while head < queue.size and queue[head].is_passed(deliveries, receipt, tier) { head += 1 }
  head
}

fn Turn.is_passed(self, deliveries: [Delivery], receipt: Receipt, tier: Tier) -> Bool {
  owed = deliveries[@at].commitment
  if owed.goods() != goods_in(receipt) { return owed.goods() < goods_in(receipt) }
  @timing_on(receipt.date, owed.due) is :expired or deliveries[@at].room_in(tier, receipt.date) == 0
}

// The open promises that this receipt may reach, in turn, if it goes to their units in `tier`
// first. No turn before `firm_from` has firm units open, so those are only looked at for waiting
// ones.
fn openings_for(
  queue: [Turn],
  firm_from: Int,
  deliveries: [Delivery],
  receipt: Receipt,
  tier: Tier,
) -> List<Opening> {
  proved require 0 <= firm_from <= queue.size, is_queue_for(receipt, queue, deliveries)
  proved require every turn in queue[..firm_from] { turn.was_passed(deliveries, receipt, :firm) }
  claim are_openings(result, receipt, deliveries)
  claim reaches_far_enough(result, receipt, deliveries)
  claim has_firm_rooms(result, receipt, deliveries)
  claim if tier is :firm { keeps_turns(result, receipt, deliveries) }

  if tier is :all { return reach(queue, deliveries, receipt, :all) }
  openings = reach(queue[firm_from..], deliveries, receipt, :firm)
  if openings.sum(one => i128(one.firm)) >= receipt.quantity { return openings }
  earlier = reach(queue[..firm_from], deliveries, receipt, :all)
  spec both = earlier + openings
  prove every i in earlier.size..both.size { room_total(both[..i]) >= room_total(earlier) } by {
    prove both[..i] == earlier + openings[..i - earlier.size]
  }

  earlier + openings
}

// The open promises for this receipt, in turn, until their units in `tier` could take all of it.
fn reach(queue: [Turn], deliveries: [Delivery], receipt: Receipt, tier: Tier) -> List<Opening> {
  proved require is_sorted_queue(queue, commitments_of(deliveries))
  proved require starts_at(receipt, queue, commitments_of(deliveries))
  claim is_reach_of(queue, result, receipt, deliveries)
  claim every turn in queue {
    if turn.is_open_turn(receipt, deliveries) and not has_opening(result, turn.at) {
      total_in(tier, result) >= receipt.quantity and every one in result {
        is_ahead(commitments_of(deliveries), one.at, turn.at, receipt.date)
      }
    }
  }

  var openings = List<Opening>(), left = Int(receipt.quantity)
  for place, turn in queue {
    invariant is_reach_of(queue[..place], openings, receipt, deliveries)
    invariant left == receipt.quantity - total_in(tier, openings)
    invariant every done in queue[..place] {
      if done.is_open_turn(receipt, deliveries) { has_opening(openings, done.at) }
    }

    delivery = deliveries[turn.at]
    if left <= 0 or delivery.commitment.goods() != goods_in(receipt) { break }
    if turn.timing_on(receipt.date, delivery.commitment.due) is not :current { continue }
    room = delivery.room_on(receipt.date)
    if room == 0 { continue }
    openings.push(Opening { at: turn.at, room, firm: delivery.room_in(:firm, receipt.date) })
    left -= delivery.room_in(tier, receipt.date)
  }

  openings
}
