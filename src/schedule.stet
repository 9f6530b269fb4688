// Tells a buyer's postponement from a supplier's slip, and works out when a promise is due.
import time { Date }
import ./records { DateChange, Promise, PromiseId }

// A new date that the buyer asked for. Only these can move a due date.
pub data Request { promise: PromiseId, asked_on: Date, new_date: Date }

// The two dates differ only if the buyer postponed a delivery that was already late.
pub data Due {
  on_time_by: Date,  // Units that arrive after this day are late.
  wanted_by: Date,   // This decides the delivery's period, and its turn for receipts.
}

pub fn buyer_requests(changes: [DateChange]) -> List<Request> {
  changes.filter(change => change.asked_by is :buyer).map(change => Request {
    promise: change.promise_id(),
    asked_on: change.asked_on,
    new_date: change.new_date,
  })
}

// `requests` are those for one promise, in any order. A request for an earlier date changes
// nothing, since the supplier never promised it, and may have planned for the later one.
pub fn due(promised: Date, requests: [Request]) -> Due {
  claim promised <= result.on_time_by <= result.wanted_by
  claim every request in requests { request.new_date <= result.wanted_by }

  // The supplier gets all the time that the buyer asked for before the delivery was late.
  claim every request in requests {
    if request.asked_on <= result.on_time_by { request.new_date <= result.on_time_by }
  }

  // It gets no date that the buyer didn't ask for, and no excuse that came after it was late.
  claim result.on_time_by == promised
    or any request in requests { request.new_date == result.on_time_by }
  claim if requests.all(request => request.asked_on > promised) { result.on_time_by == promised }

  // Each day of extra time had been asked for by that day, so a request that came in time can't
  // carry a later one that didn't.
  claim every day: Date {
    if promised <= day < result.on_time_by {
      any request in requests { request.asked_on <= day < request.new_date }
    }
  }

  // Only a date that the buyer asked for can move a delivery to another period.
  claim result.wanted_by == promised
    or any request in requests { request.new_date == result.wanted_by }

  var on_time_by = promised, wanted_by = promised
  in_turn = requests.sorted_by(request => request.asked_on)
  for at, request in in_turn {
    invariant every earlier in in_turn[..at] { earlier.new_date <= wanted_by }
    invariant every earlier in in_turn[..at] {
      if earlier.asked_on <= on_time_by { earlier.new_date <= on_time_by }
    }

    if request.asked_on <= on_time_by and request.new_date > on_time_by {
      on_time_by = request.new_date
    }

    if request.new_date > wanted_by { wanted_by = request.new_date }
  }

  Due { on_time_by, wanted_by }
}

// For each promise that slipped, the furthest date that the supplier gave. A date isn't a slip if
// the buyer had asked for it, or for a later one, by the day that the supplier gave it.
pub fn slips(promises: [Promise], changes: [DateChange]) -> Map<PromiseId, Date> {
  var agreed = Map.of(promises, promise => (promise.id(), promise.date))
  var slipped = Map<PromiseId, Date>()
  for change in changes.sorted_by(change => (change.asked_on, change.asked_by is :supplier)) {
    edit agreed_date = agreed.get(change.promise_id()) else panic("the changes were validated")
    if change.new_date <= agreed_date { continue }
    match change.asked_by {
      :buyer => agreed_date = change.new_date
      :supplier => {
        edit furthest = slipped.get_or_insert(change.promise_id(), change.new_date)
        if change.new_date > furthest { furthest = change.new_date }
      }
    }
  }

  slipped
}
