// Tells a buyer's postponement from a supplier's slip, and works out when a promise is due.
import time { Date }
import ./records { DateChange, Promise, PromiseId }

// A new date that the buyer asked for. Only these can move a due date.
pub data Request { promise: PromiseId, asked_on: Date, new_date: Date }

// The two dates differ only if the buyer postponed a delivery that was already late.
pub data Due {
  on_time_by: Date,  // Units that arrive after this day are late.
  wanted_by: Date,  // This decides the delivery's period, and its turn for receipts once it's late.
}

pub fn buyer_requests(changes: [DateChange]) -> List<Request> {
  claim every promise: PromiseId {
    result.filter(request => request.promise == promise) == requests_for(changes, promise)
  } by {
    requests_of_one_promise(changes, promise)
  }

  changes.filter(change => change.asked_by is :buyer).map(change => request_in(change))
}

fn request_in(change: DateChange) -> Request {
  Request { promise: change.promise_id(), asked_on: change.asked_on, new_date: change.new_date }
}

proof fn requests_of_one_promise(changes: [DateChange], promise: PromiseId) {
  claim changes
      .filter(change => change.asked_by is :buyer)
      .map(change => request_in(change))
      .filter(request => request.promise == promise)
    == requests_for(changes, promise)
}

// The buyer's requests for one promise.
pub spec fn requests_for(changes: [DateChange], promise: PromiseId) -> [Request] {
  changes
    .filter(change => change.asked_by is :buyer and change.promise_id() == promise)
    .map(change => Request { promise, asked_on: change.asked_on, new_date: change.new_date })
}

// The supplier gets all the time that the buyer asked for before the delivery was late.
pub spec fn allows_what_was_asked(due: Due, promised: Date, requests: [Request]) -> Bool {
  promised <= due.on_time_by and every request in requests {
    if request.asked_on <= due.on_time_by { request.new_date <= due.on_time_by }
  }
}

// Each day of extra time had been asked for by that day, so a request that came in time can't
// carry a later one that didn't.
pub spec fn allows_no_more(due: Due, promised: Date, requests: [Request]) -> Bool {
  every day: Date {
    if promised <= day < due.on_time_by {
      any request in requests { request.asked_on <= day < request.new_date }
    }
  }
}

// A delivery is wanted on the latest of its promised date and those that the buyer asked for.
pub spec fn is_wanted_last(due: Due, promised: Date, requests: [Request]) -> Bool {
  promised <= due.wanted_by
    and (every request in requests { request.new_date <= due.wanted_by })
    and (due.wanted_by == promised or any request in requests { request.new_date == due.wanted_by })
}

// These leave just one answer for each date.
pub spec fn is_right_due(due: Due, promised: Date, requests: [Request]) -> Bool {
  allows_what_was_asked(due, promised, requests)
    and allows_no_more(due, promised, requests)
    and is_wanted_last(due, promised, requests)
}

// `requests` are those for one promise, in any order. A request for an earlier date changes
// nothing, since the supplier never promised it, and may have planned for the later one.
pub fn due(promised: Date, requests: [Request]) -> Due {
  claim is_right_due(result, promised, requests)
  claim promised <= result.on_time_by <= result.wanted_by

  // The supplier gets no date that the buyer didn't ask for, and no excuse that came after it was
  // late.
  claim result.on_time_by == promised
    or any request in requests { request.new_date == result.on_time_by }
  claim if requests.all(request => request.asked_on > promised) { result.on_time_by == promised }

  var on_time_by = promised, wanted_by = promised
  in_turn = requests.sorted_by(request => request.asked_on)
  for at, request in in_turn {
    invariant every earlier in in_turn[..at] { earlier.new_date <= wanted_by }
    invariant every earlier in in_turn[..at] {
      if earlier.asked_on <= on_time_by { earlier.new_date <= on_time_by }
    }

    if request.asked_on <= on_time_by and request.new_date > on_time_by {
      on_time_by = request.new_date
    }

    if request.new_date > wanted_by { wanted_by = request.new_date }
  }

  Due { on_time_by, wanted_by }
}

// For each promise that slipped, the furthest date that the supplier gave. A date isn't a slip if
// the buyer had asked for it, or for a later one, by the day that the supplier gave it.
pub fn slips(promises: [Promise], changes: [DateChange]) -> Map<PromiseId, Date> {
  var agreed = Map.of(promises, promise => (promise.id(), promise.date))
  var slipped = Map<PromiseId, Date>()
  for change in changes.sorted_by(change => (change.asked_on, change.asked_by is :supplier)) {
    edit agreed_date = agreed.get(change.promise_id()) else panic("the changes were validated")
    if change.new_date <= agreed_date { continue }
    match change.asked_by {
      :buyer => agreed_date = change.new_date
      :supplier => {
        edit furthest = slipped.get_or_insert(change.promise_id(), change.new_date)
        if change.new_date > furthest { furthest = change.new_date }
      }
    }
  }

  slipped
}
