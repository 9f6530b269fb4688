// The order in which promises get receipts. A promise queues by its due date until that has passed,
// and then by the date that it's wanted. So if the buyer postpones it late, it keeps the units that
// came in time, and what's still missing doesn't hold up the promises that are now wanted sooner.
part of matching

// A place in the queue for the delivery at `at`.
data Turn { at: Int, date: Date }

// Receipts are taken by order, item and date, so a turn that one has passed is of no use to the
// rest. Those before `head` have been passed, and those before `firm_head` have no firm units open.
data Queue { turns: List<Turn>, head: Int = 0, firm_head: Int = 0 }

fn Queue.of(deliveries: [Delivery]) -> Queue {
  claim result.is_valid_for(commitments_of(deliveries))
  claim result.head == 0 and result.firm_head == 0

  Queue { turns: turns_of(deliveries) }
}

fn Queue.advance_to(edit self, receipt: Receipt, deliveries: [Delivery]) {
  proved require @is_valid_for(commitments_of(deliveries)), @skips_only_passed(receipt, deliveries)
  claim @is_valid_for(commitments_of(deliveries)) and @skips_only_passed(receipt, deliveries)
  claim is_queue_for(receipt, @turns[@head..], deliveries)

  @head = skip_passed(@turns, @head, deliveries, receipt, :all)
  @firm_head = skip_passed(@turns, max(@head, @firm_head), deliveries, receipt, :firm)
}

// The open promises that this receipt may reach, in turn, if it goes first to their units in
// `tier`.
fn Queue.openings_for(self, receipt: Receipt, deliveries: [Delivery], tier: Tier) -> List<Opening> {
  proved require @is_valid_for(commitments_of(deliveries)), @skips_only_passed(receipt, deliveries)
  proved require is_queue_for(receipt, @turns[@head..], deliveries)
  claim are_openings(result, receipt, deliveries)
  claim reaches_far_enough(result, receipt, deliveries)
  claim has_firm_rooms(result, receipt, deliveries)
  claim if tier is :firm { keeps_turns(result, receipt, deliveries) }

  if tier is :all { return reach(@turns[@head..], deliveries, receipt, :all) }
  openings = reach(@turns[@firm_head..], deliveries, receipt, :firm)
  if openings.sum(one => i128(one.firm)) >= receipt.quantity { return openings }

  // The receipt has units to spare, so it also reaches the promises that have only waiting ones.
  earlier = reach(@turns[@head..@firm_head], deliveries, receipt, :all)
  spec both = earlier + openings
  prove every i in earlier.size..both.size { room_total(both[..i]) >= room_total(earlier) } by {
    prove both[..i] == earlier + openings[..i - earlier.size]
  }

  earlier + openings
}

// A promise that was postponed late has a turn for each of its dates, and any other has one.
fn turns_of(deliveries: [Delivery]) -> List<Turn> {
  claim is_sorted_queue(result, commitments_of(deliveries))
  claim has_every_turn(result, commitments_of(deliveries))

  var turns = List<Turn>()
  for at, delivery in deliveries {
    invariant every turn in turns { 0 <= turn.at < at }
    invariant turns.all_distinct(turn => (turn.at, turn.date))
    invariant has_every_turn(turns, commitments_of(deliveries)[..at])

    due = delivery.commitment.due
    turns.push(Turn { at, date: due.wanted_by })
    if due.on_time_by != due.wanted_by { turns.push(Turn { at, date: due.on_time_by }) }
  }

  turns.sort_by(turn => (deliveries[turn.at].commitment.goods(), turn.date, turn.at))
  prove turns.all_distinct(turn => (turn.at, turn.date))
  turns
}

fn skip_passed(
  turns: [Turn],
  from: Int,
  deliveries: [Delivery],
  receipt: Receipt,
  tier: Tier,
) -> Int {
  proved require 0 <= from <= turns.size
  proved require is_sorted_queue(turns, commitments_of(deliveries))
  proved require has_every_turn(turns, commitments_of(deliveries))
  proved require every turn in turns[..from] { turn.was_passed(deliveries, receipt, tier) }
  claim from <= result <= turns.size
  claim every turn in turns[..result] { turn.was_passed(deliveries, receipt, tier) }
  claim if tier is :all { is_queue_for(receipt, turns[result..], deliveries) }

  var head = from
  while head < turns.size and turns[head].is_passed(deliveries, receipt, tier) { head += 1 }
  head
}

fn Turn.is_passed(self, deliveries: [Delivery], receipt: Receipt, tier: Tier) -> Bool {
  owed = deliveries[@at].commitment
  if owed.goods() != goods_in(receipt) { return owed.goods() < goods_in(receipt) }
  @timing_on(receipt.date, owed.due) is :expired or deliveries[@at].room_in(tier, receipt.date) == 0
}

// Whether a turn is the one by which its promise queues on a given day.
type Timing = expired | current | upcoming

fn Turn.timing_on(self, day: Date, due: Due) -> Timing {
  if day <= due.on_time_by {
    if @date == due.on_time_by { :current } else { :upcoming }
  } else {
    if @date == due.wanted_by { :current } else { :expired }
  }
}

// The open promises for this receipt, in turn, until their units in `tier` could take all of it.
fn reach(turns: [Turn], deliveries: [Delivery], receipt: Receipt, tier: Tier) -> List<Opening> {
  proved require is_sorted_queue(turns, commitments_of(deliveries))
  proved require starts_at(receipt, turns, commitments_of(deliveries))
  claim is_reach_of(turns, result, receipt, deliveries)
  claim every turn in turns {
    if turn.is_open_turn(receipt, deliveries) and not has_opening(result, turn.at) {
      total_in(tier, result) >= receipt.quantity and every one in result {
        is_ahead(commitments_of(deliveries), one.at, turn.at, receipt.date)
      }
    }
  }

  var openings = List<Opening>(), left = Int(receipt.quantity)
  for place, turn in turns {
    invariant is_reach_of(turns[..place], openings, receipt, deliveries)
    invariant left == receipt.quantity - total_in(tier, openings)
    invariant every done in turns[..place] {
      if done.is_open_turn(receipt, deliveries) { has_opening(openings, done.at) }
    }

    delivery = deliveries[turn.at]
    if left <= 0 or delivery.commitment.goods() != goods_in(receipt) { break }
    if turn.timing_on(receipt.date, delivery.commitment.due) is not :current { continue }
    room = delivery.room_on(receipt.date)
    if room == 0 { continue }
    openings.push(Opening { at: turn.at, room, firm: delivery.room_in(:firm, receipt.date) })
    left -= delivery.room_in(tier, receipt.date)
  }

  openings
}
