// What has to be true of a review, and the harms that it never does.
part of scorecard

// Each promise that was loaded is one delivery, less its excused units, unless they're all that it
// had. It has its order line's supplier and item, the dates that follow from the buyer's requests
// for it, and its other cancellations as charges.
pub spec fn follows_promises(deliveries: [Delivery], loaded: Records) -> Bool {
  commitments_of(deliveries).all_distinct(owed => owed.promise.id())
    and covers_promises(commitments_of(deliveries), loaded)
    and every delivery in deliveries {
      follows_cancellations(delivery.commitment, loaded)
        and matches_line(delivery.commitment, loaded.lines)
        and has_right_dates(delivery.commitment, commitments_of(deliveries), loaded)
    }
}

pub spec fn covers_promises(all: [Commitment], loaded: Records) -> Bool {
  every promise in loaded.promises {
    is_all_excused(promise, loaded) or any owed in all { owed.promise.id() == promise.id() }
  }
}

pub spec fn is_all_excused(promise: Promise, loaded: Records) -> Bool {
  any due: Due {
    is_right_due(due, promise.date, requests_for(loaded.changes, promise.id()))
      and units_left(promise, due.on_time_by, loaded.cancellations) == 0
  }
}

pub spec fn follows_cancellations(owed: Commitment, loaded: Records) -> Bool {
  has_right_charges(owed, loaded.cancellations) and any promise in loaded.promises {
    is_promise_less_excused(owed, promise, loaded.cancellations)
  }
}

pub spec fn has_right_dates(owed: Commitment, all: [Commitment], loaded: Records) -> Bool {
  requests = requests_for(loaded.changes, owed.promise.id())
  allows_what_was_asked(owed.due, owed.promise.date, requests)
    and allows_no_more(owed.due, owed.promise.date, requests)
    and if was_met(owed, all, loaded.receipts, loaded.rejections) {
      owed.due.wanted_by == owed.due.on_time_by
    } else {
      is_wanted_last(owed.due, owed.promise.date, requests)
    }
}

pub spec fn matches_line(owed: Commitment, lines: [OrderLine]) -> Bool {
  any line in lines {
    line.id() == owed.promise.line_id()
      and line.supplier == owed.supplier
      and line.item == owed.item
  }
}

// Every supplier that has an order line has exactly one card, and nobody else has any.
pub spec fn has_one_card_each(cards: [Scorecard], lines: [OrderLine]) -> Bool {
  cards.all_distinct(card => card.supplier)
    and (every line in lines {
      any card in cards { card.supplier == line.supplier }
    })
    and every card in cards {
      any line in lines { line.supplier == card.supplier }
    }
}

// A card counts the supplier's deliveries in the period, adds up their points and averages their
// measures. Its rating and its way up are the ones that those earn.
pub spec fn is_fair(card: Scorecard, deliveries: [Delivery], terms: Terms) -> Bool {
  wanted = wanted_from(deliveries, card.supplier, terms.period)
  count = wanted.size
  card.tally.deliveries == count
    and card.tally.points == wanted.sum(delivery => points_for(delivery, terms.weights))
    and card.tally.weakest_points == weakest_points_for(wanted)
    and are_averages(card.measures, wanted)
    and (card.rating is :unrated) == (count < terms.standards.minimum_deliveries)
    and card.rating
      == earned_rating(terms.standards, count, card.tally.points, weakest_points_for(wanted))
    and is_right_step(terms.standards, card.tally, card.next_step)
}

// By the figures that the card shows, nobody is preferred or approved below the floor. The floor is
// given as the reason exactly when the score would have done, and otherwise the score decides.
pub spec fn respects_floor(card: Scorecard, standards: Standards) -> Bool {
  by_score = rating_by_score(standards, card.tally.deliveries, card.tally.points)
  is_below = card.measures is some(shown)
    and (shown.complete < standards.floor
      or shown.punctual < standards.floor
      or shown.defect_free < standards.floor)
  not (is_below and card.rating is :approved | :preferred)
    and card.is_floored == (is_below and by_score is :approved | :preferred)
    and card.rating == if card.is_floored { :probation } else { by_score }
}

pub spec fn wanted_from(deliveries: [Delivery], supplier: Str, period: Period) -> [Delivery] {
  wanted_in(deliveries.filter(delivery => delivery.commitment.supplier == supplier), period)
}

pub spec fn wanted_in(deliveries: [Delivery], period: Period) -> [Delivery] {
  deliveries.filter(delivery => period.first <= delivery.commitment.due.wanted_by <= period.last)
}

// However suppliers add, move or withdraw dates of their own, every scorecard stays the same.
pub proof fn suppliers_dates_change_no_scorecard(before: Records, after: Records, terms: Terms) {
  require after == Records { ..before, changes: after.changes }
  require after.changes.filter(change => change.asked_by is :buyer)
    == before.changes.filter(change => change.asked_by is :buyer)

  claim if review(before, terms) returns first {
    if review(after, terms) returns second { first.scorecards == second.scorecards }
  }
}

// Raising the floor changes no supplier's score or measures, and never raises its rating.
pub proof fn floor_only_lowers_ratings(loaded: Records, low: Terms, high: Terms) {
  require high
    == Terms { ..low, standards: Standards { ..low.standards, floor: high.standards.floor } }
  require low.standards.floor <= high.standards.floor

  claim if review(loaded, low) returns first {
    if review(loaded, high) returns second {
      first.traced == second.traced and every before in first.scorecards {
        every after in second.scorecards {
          if after.supplier == before.supplier {
            after.tally == before.tally
              and after.measures == before.measures
              and after.rating.rank <= before.rating.rank
          }
        }
      }
    }
  }
}

// Whatever the buyer asked for, and whenever, a promise is credited as punctual with the good units
// that had come by its due date, apart from those that other promises were due by then. Waiting
// units are left out on both sides.
pub proof fn what_came_in_time_is_punctual(loaded: Records, terms: Terms) {
  claim if review(loaded, terms) returns found {
    every delivery in found.traced.deliveries {
      punctual_units(delivery)
        >= came_in_time(delivery.commitment, commitments_of(found.traced.deliveries), loaded)
    }
  }

  if review(loaded, terms) returns found {
    deliveries = found.traced.deliveries
    all = commitments_of(deliveries)
    prove every one in all { one.due.on_time_by <= one.due.wanted_by } by {
      due_before_wanted(one, all, loaded)
    }

    prove every at, delivery in deliveries {
      punctual_units(delivery) >= came_in_time(delivery.commitment, all, loaded)
    } by {
      only_those_due_take_first(deliveries, at, loaded)
    }
  }
}

pub spec fn came_in_time(owed: Commitment, all: [Commitment], loaded: Records) -> Int {
  due_to_others = all.sum(other => firm_units_due_with(owed, other)) - owed.firm_units()
  min(arrived_for(owed, owed.due.on_time_by, loaded) - due_to_others, owed.firm_units())
}

// The other promise's firm units, if they were due by this one's due date.
pub spec fn firm_units_due_with(owed: Commitment, other: Commitment) -> Int {
  if other.is_of(owed.promise.order, owed.item) and other.due.on_time_by <= owed.due.on_time_by {
    other.firm_units()
  } else {
    0
  }
}

// A supplier that meets a date which the buyer asked for in time is punctual with all but its
// waiting units.
pub proof fn meeting_a_postponed_date_is_punctual(
  loaded: Records,
  terms: Terms,
  change: DateChange,
) {
  require loaded.changes.has(change), change.asked_by is :buyer

  claim if review(loaded, terms) returns found {
    every delivery in found.traced.deliveries {
      if meets(change, delivery.commitment, found.traced.deliveries, loaded) {
        punctual_units(delivery) >= delivery.commitment.firm_units()
      }
    }
  }

  if review(loaded, terms) returns found {
    all = commitments_of(found.traced.deliveries)
    prove every one in all { one.due.on_time_by <= one.due.wanted_by } by {
      due_before_wanted(one, all, loaded)
    }

    prove every at, delivery in found.traced.deliveries {
      if meets(change, delivery.commitment, found.traced.deliveries, loaded) {
        punctual_units(delivery) >= delivery.commitment.firm_units()
      }
    } by {
      request_is_allowed(loaded, delivery.commitment, change)
      later_day_has_more(loaded, delivery.commitment, change.new_date)
      only_those_wanted_take_first(found.traced.deliveries, at, loaded)
    }
  }
}

// The change was asked for in time, and the good units that had come by its date cover this promise
// and those that come before it.
pub spec fn meets(change: DateChange, owed: Commitment, all: [Delivery], loaded: Records) -> Bool {
  change.promise_id() == owed.promise.id()
    and change.asked_on <= owed.due.on_time_by
    and arrived_for(owed, change.new_date, loaded) >= units_wanted_with(owed, all)
}

pub spec fn arrived_for(owed: Commitment, day: Date, loaded: Records) -> Int {
  good_arrived_by(day, loaded.receipts, loaded.rejections, owed.promise.order, owed.item)
}

// The firm units of this promise's order and item that are wanted no later than it is, with its
// own, and those that came in time for an earlier promise whose remainder was put off.
pub spec fn units_wanted_with(owed: Commitment, all: [Delivery]) -> Int {
  all.sum(other => wanted_with(owed, other))
}

pub spec fn wanted_with(owed: Commitment, other: Delivery) -> Int {
  theirs = other.commitment
  if not theirs.is_of(owed.promise.order, owed.item) { return 0 }
  if theirs.due.wanted_by <= owed.due.wanted_by { return theirs.firm_units() }
  if theirs.due.on_time_by < owed.due.on_time_by { punctual_units(other) } else { 0 }
}
