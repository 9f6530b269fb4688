// The library's entry point: `review` turns purchasing records into a scorecard for each supplier.
part rules/scorecard, proofs/scorecard

import time { Date }
import ./backlog { drop_needless_postponements, drops_just_the_needless, was_met }
import ./cancellations {
  Cancelled, apply_cancellations, cancelled_units, has_right_charges, is_promise_less_excused,
  select_cancelled, units_left,
}
import ./matching {
  Commitment, Delivery, Trace, accounts_for, commitments_of, fills_in_turn, good_arrived_by,
  is_in_turn, is_spare, keeps_defects, punctual_units, quotes_receipts, trace_receipts,
  uses_what_came, waiting_units_come_last,
}
import ./measures {
  Measures, Weights, are_averages, average, measure, points_for, weakest_points, weakest_points_for,
}
import ./rating {
  Hundredths, NextStep, Percent, Rating, Standards, Tally, earned_rating, full_points,
  is_right_step, rating_by_score,
}
import ./records { DateChange, OrderLine, Promise, PromiseId, Records, is_consistent }
import ./schedule {
  Due, Request, allows_no_more, allows_what_was_asked, is_right_due, is_wanted_last, requests_for,
}

// Both days are included.
pub data Period { first: Date, last: Date } where first <= last, "the period ends before it begins"

fn Period.has(self, day: Date) -> Bool { @first <= day <= @last }

// What's reviewed, and by which rules.
pub data Terms {
  period: Period,
  weights: Weights = Weights {},
  standards: Standards = Standards {},
}

// An order that lowered its supplier's score.
pub data Loss {
  order: Text,
  points: Int,                 // what its deliveries fell short of perfect by
  cost: Percent,               // how much higher the score would be if they had been perfect
  deliveries: List<Delivery>,  // those that weren't perfect
}

pub data Scorecard {
  supplier: Text,
  rating: Rating,
  tally: Tally,
  measures: Measures?,  // none if no delivery was wanted in the period
  next_step: NextStep,
  losses: List<Loss>,  // the order that hurt most comes first
  is_floored: Bool = false,  // on probation only because a measure is below the floor
  still_owed: i128 = 0,  // units of the period's deliveries, which may be more than an Int holds
}

pub data Review {
  scorecards: List<Scorecard>,       // one for each supplier, with the best score first
  traced: Trace,                     // of all the records, and not just the period's
  slips: Map<PromiseId, Date>,       // for information, since no score depends on them
  cancelled: List<Cancelled> = [],   // of the promises whose due dates are in the period
  postponed: List<Commitment> = [],  // first promised by the period's end, and wanted after it
}

// Fails with a `records.Conflict` if the records contradict each other.
pub fn review(loaded: Records, terms: Terms) -> Review {
  claim succeeds == is_consistent(loaded)
  claim if succeeds { follows_promises(result.traced.deliveries, loaded) }

  // Every unit is accounted for once, as good, rejected or spare.
  claim if succeeds { accounts_for(result.traced, loaded.receipts) }
  claim if succeeds {
    every receipt in loaded.receipts {
      keeps_defects(result.traced.deliveries, receipt, loaded.rejections)
    }
  }

  claim if succeeds { quotes_receipts(result.traced, loaded.receipts) }
  claim if succeeds {
    every part in result.traced.unapplied { is_spare(part.receipt, result.traced.deliveries) }
  }

  // Good units go to the open promise whose turn is first on the day that they come.
  claim if succeeds { is_in_turn(commitments_of(result.traced.deliveries)) }
  claim if succeeds { fills_in_turn(result.traced.deliveries) }
  claim if succeeds {
    uses_what_came(result.traced.deliveries, loaded.receipts, loaded.rejections)
  }

  // Waiting units, which were charged by their due date, get only what no other unit needs.
  claim if succeeds { waiting_units_come_last(result.traced.deliveries) }

  // Each supplier has one card, which follows from its own deliveries.
  claim if succeeds {
    every card in result.scorecards { is_fair(card, result.traced.deliveries, terms) }
  }

  claim if succeeds {
    every card in result.scorecards { respects_floor(card, terms.standards) }
  }

  claim if succeeds { has_one_card_each(result.scorecards, loaded.lines) }

  loaded.validate()

  // The dates come first, since a promise's due date decides which cancellations are excused.
  in_full = commitments(loaded.lines, loaded.promises, schedule.buyer_requests(loaded.changes))

  // These are picked out now, since the next step drops a promise that's wholly excused.
  cancelled_in_period = select_cancelled(in_full, loaded.cancellations)
    .into_filtered(one => terms.period.has(one.due.on_time_by))
  less_excused = apply_cancellations(in_full, loaded.cancellations)
  prove covers_promises(less_excused, loaded)
  prove follows_requests(less_excused, loaded)

  // Whether a late postponement was needless depends on what's left to be due.
  spec before_dropping = less_excused
  owed = drop_needless_postponements(less_excused, loaded.receipts, loaded.rejections)
  proof owed_follows_records(before_dropping, owed, loaded)

  traced = trace_receipts(loaded.lines, owed, loaded.receipts, loaded.rejections)
  proof deliveries_follow_records(owed, traced.deliveries, loaded)

  scorecards = score_suppliers(loaded.lines, traced.deliveries, terms)
  slips = schedule.slips(loaded.promises, loaded.changes)
  cancelled = cancelled_units(cancelled_in_period, loaded.cancellations, traced.deliveries)
  postponed = postponed_past(terms.period, traced.deliveries)
  Review { scorecards, traced, slips, cancelled, postponed }
}

fn postponed_past(period: Period, deliveries: [Delivery]) -> List<Commitment> {
  deliveries
    .filter(one => one.commitment.promise.date <= period.last < one.commitment.due.wanted_by)
    .map(one => one.commitment)
    .sorted_by(owed => owed.place_in_list())
}

fn commitments(lines: [OrderLine], promises: [Promise], requests: [Request]) -> List<Commitment> {
  claim result.map(owed => owed.promise) == promises
  claim every owed in result { matches_line(owed, lines) and has_right_charges(owed, []) }
  claim every owed in result {
    is_right_due(
      owed.due,
      owed.promise.date,
      requests.filter(request => request.promise == owed.promise.id()),
    )
  }

  lines_by_id = Map.of(lines, line => (line.id(), line))
  requests_by_promise = requests.group_by(request => request.promise)
  promises.map(promise => {
    line = lines_by_id.get(promise.line_id()) else panic("the promises were validated")
    due = schedule.due(promise.date, requests_by_promise.get(promise.id()) else [])
    Commitment { promise, supplier: line.supplier, item: line.item, due }
  })
}

// The suppliers come from the lines, since one whose promises were all cancelled has no delivery.
fn score_suppliers(lines: [OrderLine], deliveries: [Delivery], terms: Terms) -> List<Scorecard> {
  claim every card in result { is_fair(card, deliveries, terms) }
  claim every card in result { respects_floor(card, terms.standards) }
  claim has_one_card_each(result, lines)

  by_supplier = deliveries.group_by(delivery => delivery.commitment.supplier)
  var cards = List<Scorecard>()
  for supplier in Set.of(lines.map(line => Text(line.supplier))) {
    invariant every card in cards { is_fair(card, deliveries, terms) }

    own = by_supplier.get(supplier) else []
    prove own == deliveries.filter(delivery => delivery.commitment.supplier == supplier)
    cards.push(score_supplier(supplier, select_wanted_in(terms.period, own), terms))
  }

  cards.sort_by(card => card.place())
  cards
}

fn select_wanted_in(period: Period, deliveries: [Delivery]) -> List<Delivery> {
  claim result == wanted_in(deliveries, period)

  deliveries.filter(delivery => period.has(delivery.commitment.due.wanted_by))
}

// The unrated come last, and by name, since their scores say too little to rank them.
fn Scorecard.place(self) -> (Bool, Int, Str) {
  if @rating is not :unrated and @tally.score() is some(score) {
    (false, -score.units, @supplier)
  } else {
    (true, 0, @supplier)
  }
}

fn score_supplier(supplier: Str, deliveries: [Delivery], terms: Terms) -> Scorecard {
  claim result.supplier == supplier and result.tally.deliveries == deliveries.size
  claim result.tally.points == deliveries.sum(delivery => points_for(delivery, terms.weights))
  claim result.tally.weakest_points == weakest_points_for(deliveries)
  claim are_averages(result.measures, deliveries)
  claim result.rating == earned_rating(
    terms.standards,
    deliveries.size,
    result.tally.points,
    weakest_points_for(deliveries),
  )
  claim is_right_step(terms.standards, result.tally, result.next_step)
  claim respects_floor(result, terms.standards)

  measured = deliveries.map(delivery => measure(delivery))
  tally = Tally {
    deliveries: deliveries.size,
    points: measured.sum(one => terms.weights.points(one)),
    weakest_points: weakest_points(measured),
  }

  prove measured.sum(one => one.complete.units) == measures.complete_total(deliveries)
  prove measured.sum(one => one.punctual.units) == measures.punctual_total(deliveries)
  prove measured.sum(one => one.defect_free.units) == measures.defect_free_total(deliveries)
  averages = average(measured)
  proof floor_goes_by_the_figures(averages, deliveries, terms.standards.floor)
  Scorecard {
    supplier,
    rating: terms.standards.rate(tally),
    tally,
    measures: averages,
    next_step: terms.standards.next_step(tally),
    losses: losses(deliveries, terms.weights),
    is_floored: terms.standards.is_floored(tally),
    still_owed: deliveries.sum(delivery => i128(delivery.still_owed())),
  }
}

fn losses(deliveries: [Delivery], weights: Weights) -> List<Loss> {
  deliveries
    .filter(delivery => points_lost(delivery, weights) > 0)
    .group_by(delivery => Text(delivery.commitment.promise.order))
    .map((order, flawed) => {
      points = flawed.sum(delivery => points_lost(delivery, weights))
      cost = points.mul_div(10_000, deliveries.size * full_points, :half_up)
        else panic("an order loses at most all the points")
      Loss { order, points, cost: Hundredths.units(cost), deliveries: flawed }
    })
    .sorted_by(loss => (-loss.points, loss.order[..]))
}

fn points_lost(delivery: Delivery, weights: Weights) -> Int {
  full_points - weights.points(measure(delivery))
}
