// Lemmas about a review's steps and its floor, and why a supplier that meets them is punctual.
part of scorecard

// They follow the records, except that each is still wanted on the last date that was asked for.
spec fn follows_requests(all: [Commitment], loaded: Records) -> Bool {
  all.all_distinct(one => one.promise.id()) and covers_promises(all, loaded) and every one in all {
    follows_cancellations(one, loaded)
      and matches_line(one, loaded.lines)
      and is_right_due(one.due, one.promise.date, requests_for(loaded.changes, one.promise.id()))
  }
}

spec fn follows_records(all: [Commitment], loaded: Records) -> Bool {
  all.all_distinct(one => one.promise.id()) and covers_promises(all, loaded) and every one in all {
    follows_cancellations(one, loaded)
      and matches_line(one, loaded.lines)
      and has_right_dates(one, all, loaded)
  }
}

proof fn owed_follows_records(requested: [Commitment], owed: [Commitment], loaded: Records) {
  require follows_requests(requested, loaded)
  require drops_just_the_needless(requested, owed, loaded.receipts, loaded.rejections)
  claim follows_records(owed, loaded)

  prove every at, one in owed {
    matches_line(one, loaded.lines) and has_right_dates(one, owed, loaded)
  } by {
    same_units_due(requested, owed, at)
  }
}

proof fn deliveries_follow_records(owed: [Commitment], deliveries: [Delivery], loaded: Records) {
  require follows_records(owed, loaded), is_permutation(commitments_of(deliveries), owed)
  claim follows_promises(deliveries, loaded)

  spec all = commitments_of(deliveries)
  prove all.all_distinct(one => one.promise.id())
  prove covers_promises(all, loaded)
  prove every one in all {
    backlog.firm_and_waiting_due_with(one, all) == backlog.firm_and_waiting_due_with(one, owed)
  }
}

// The figures are rounded down, so the weakest measure misses the floor just when one of them does.
proof fn floor_goes_by_the_figures(figures: Measures?, deliveries: [Delivery], floor: Percent) {
  require are_averages(figures, deliveries)
  claim if figures is some(shown) {
    (weakest_points_for(deliveries) * 10_000 < floor.units * deliveries.size * full_points)
      == (shown.complete < floor or shown.punctual < floor or shown.defect_free < floor)
  }
}

proof fn later_day_has_more(loaded: Records, owed: Commitment, day: Date) {
  require is_consistent(loaded), day <= owed.due.on_time_by
  claim arrived_for(owed, day, loaded) <= arrived_for(owed, owed.due.on_time_by, loaded)
}

// While the promise at `at` is open and not yet late, another can get units only by being ahead.
proof fn taken_while_open(all: [Delivery], at: Int, other: Int) {
  require 0 <= at < all.size, 0 <= other < all.size
  require fills_in_turn(all), waiting_units_come_last(all)
  require is_in_turn(commitments_of(all))
  require every one in commitments_of(all) { one.due.on_time_by <= one.due.wanted_by }
  require punctual_units(all[at]) < all[at].commitment.firm_units()
  require all[other].commitment.is_of(all[at].commitment.promise.order, all[at].commitment.item)

  spec due = all[at].commitment.due
  spec others = all[other].commitment.due
  spec taken = matching.accepted_by(due.on_time_by, all[other])
  claim taken <= all[other].commitment.firm_units()
  claim if others.on_time_by > due.on_time_by { taken == 0 }
  claim if others.wanted_by > due.wanted_by {
    taken <= if others.on_time_by < due.on_time_by { punctual_units(all[other]) } else { 0 }
  }

  prove every fill in all[other].fills {
    if fill.accepted > 0 and fill.receipt.date <= due.on_time_by {
      not matching.is_ahead(commitments_of(all), at, other, fill.receipt.date)
    }
  }
}

spec fn taken_by_due_date(owed: Commitment, other: Delivery) -> Int {
  if other.commitment.is_of(owed.promise.order, owed.item) {
    matching.accepted_by(owed.due.on_time_by, other)
  } else {
    0
  }
}

proof fn only_those_due_take_first(all: [Delivery], at: Int, loaded: Records) {
  require 0 <= at < all.size, is_in_turn(commitments_of(all))
  require fills_in_turn(all), waiting_units_come_last(all)
  require uses_what_came(all, loaded.receipts, loaded.rejections)
  require every one in commitments_of(all) { one.due.on_time_by <= one.due.wanted_by }
  claim punctual_units(all[at]) >= came_in_time(all[at].commitment, commitments_of(all), loaded)

  spec owed = all[at].commitment
  if punctual_units(all[at]) < owed.firm_units() {
    prove all.sum(one => taken_by_due_date(owed, one))
      == arrived_for(owed, owed.due.on_time_by, loaded)
    prove every other, one in all {
      if one.commitment.is_of(owed.promise.order, owed.item) {
        taken_by_due_date(owed, one) <= firm_units_due_with(owed, one.commitment)
      }
    } by {
      taken_while_open(all, at, other)
    }
  }
}

proof fn only_those_wanted_take_first(all: [Delivery], at: Int, loaded: Records) {
  require 0 <= at < all.size, is_in_turn(commitments_of(all))
  require fills_in_turn(all), waiting_units_come_last(all)
  require uses_what_came(all, loaded.receipts, loaded.rejections)
  require every one in commitments_of(all) { one.due.on_time_by <= one.due.wanted_by }

  claim if arrived_for(all[at].commitment, all[at].commitment.due.on_time_by, loaded)
      >= units_wanted_with(all[at].commitment, all) {
    punctual_units(all[at]) >= all[at].commitment.firm_units()
  }

  spec owed = all[at].commitment
  if punctual_units(all[at]) < owed.firm_units() {
    prove all.sum(one => taken_by_due_date(owed, one))
      == arrived_for(owed, owed.due.on_time_by, loaded)
    prove every other, one in all {
      if one.commitment.is_of(owed.promise.order, owed.item) {
        taken_by_due_date(owed, one) <= wanted_with(owed, one)
      }
    } by {
      taken_while_open(all, at, other)
    }
  }
}

proof fn request_is_allowed(loaded: Records, owed: Commitment, change: DateChange) {
  require loaded.changes.has(change), change.asked_by is :buyer
  require change.promise_id() == owed.promise.id(), change.asked_on <= owed.due.on_time_by
  require allows_what_was_asked(
    owed.due,
    owed.promise.date,
    requests_for(loaded.changes, owed.promise.id()),
  )
  claim change.new_date <= owed.due.on_time_by
}

// What fell due doesn't depend on when it's wanted.
proof fn same_units_due(before: [Commitment], after: [Commitment], at: Int) {
  require before.size == after.size, 0 <= at < after.size
  require every i, one in after {
    one.promise == before[i].promise
      and one.item == before[i].item
      and one.due.on_time_by == before[i].due.on_time_by
  }

  claim backlog.firm_and_waiting_due_with(after[at], after)
    == backlog.firm_and_waiting_due_with(before[at], before)
}

proof fn due_before_wanted(owed: Commitment, all: [Commitment], loaded: Records) {
  require has_right_dates(owed, all, loaded)
  claim owed.due.on_time_by <= owed.due.wanted_by
}
