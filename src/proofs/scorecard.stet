// Lemmas about a review's due dates, and why a supplier that meets them is punctual.
part of scorecard

proof fn later_day_has_more(loaded: Records, owed: Commitment, day: Date) {
  require is_consistent(loaded), day <= owed.due.on_time_by
  claim arrived_for(owed, day, loaded) <= arrived_for(owed, owed.due.on_time_by, loaded)
}

proof fn those_ahead_are_wanted_no_later(all: [Commitment], at: Int) {
  require is_in_turn(all), 0 <= at < all.size
  claim matching.units_owed(all[..at], all[at].promise.order, all[at].item)
      + all[at].promise.quantity
    <= units_wanted_with(all[at], all)
}

proof fn request_is_allowed(loaded: Records, owed: Commitment, change: DateChange) {
  require loaded.changes.has(change), change.asked_by is :buyer
  require change.promise_id() == owed.promise.id(), change.asked_on <= owed.due.on_time_by
  require allows_what_was_asked(
    owed.due,
    owed.promise.date,
    requests_for(loaded.changes, owed.promise.id()),
  )
  claim change.new_date <= owed.due.on_time_by
}

// What fell due doesn't depend on when it's wanted.
proof fn same_units_due(before: [Commitment], after: [Commitment], at: Int) {
  require before.size == after.size, 0 <= at < after.size
  require every i, one in after {
    one.promise == before[i].promise
      and one.item == before[i].item
      and one.due.on_time_by == before[i].due.on_time_by
  }

  claim backlog.units_due_with(after[at], after) == backlog.units_due_with(before[at], before)
}

proof fn due_before_wanted(owed: Commitment, all: [Commitment], loaded: Records) {
  require has_right_dates(owed, all, loaded)
  claim owed.due.on_time_by <= owed.due.wanted_by
}
