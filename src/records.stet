// What a purchasing manager loads, and the checks that it fits together.
import csv
import time { Date }
import ./names { plain_name, spelled_out }

pub type Name = Text where not it.is_blank(), "can't be blank"
pub type Quantity = Int where it >= 1, "has to be at least 1"
pub type Units = Int where it >= 0

pub data OrderLine { order: Name, line: Int, supplier: Name, item: Name, quantity: Quantity }

// A quantity of an order line, and the date for which it was first promised. A line that's due in
// installments has a promise for each, and `installment` tells them apart.
pub data Promise { order: Name, line: Int, installment: Int, quantity: Quantity, date: Date }

pub type Party = buyer | supplier

// A new date for a promise. The promise itself keeps its first date.
pub data DateChange {
  order: Name,
  line: Int,
  installment: Int,
  asked_by: Party,
  asked_on: Date,
  new_date: Date,
}

// Units of one item that arrived at the dock. `quantity` includes those that were later rejected.
pub data Receipt { receipt: Name, date: Date, order: Name, item: Name, quantity: Quantity }

pub data Rejection { receipt: Name, quantity: Quantity }

// Units of a promise that the buyer called off. `cause` says whose doing that was.
pub data Cancellation {
  order: Name,
  line: Int,
  installment: Int,
  cause: Party,
  date: Date,
  quantity: Quantity,
}

pub OrderLine is csv.Csv
pub Promise is csv.Csv
pub DateChange is csv.Csv
pub Receipt is csv.Csv
pub Rejection is csv.Csv
pub Cancellation is csv.Csv

// The lists may be in any order.
pub data Records {
  lines: List<OrderLine> = [],
  promises: List<Promise> = [],
  changes: List<DateChange> = [],
  receipts: List<Receipt> = [],
  rejections: List<Rejection> = [],
  cancellations: List<Cancellation> = [],
}

pub data LineId { order: Text, line: Int }
pub data PromiseId { order: Text, line: Int, installment: Int }

pub LineId is Shown {
  fn text(self) -> Text { "order {@order} line {@line}" }
}

pub PromiseId is Shown {
  fn text(self) -> Text { "order {@order} line {@line} installment {@installment}" }
}

pub fn OrderLine.id(self) -> LineId { LineId { order: @order, line: @line } }

pub fn Promise.line_id(self) -> LineId { LineId { order: @order, line: @line } }

pub fn Promise.id(self) -> PromiseId {
  PromiseId { order: @order, line: @line, installment: @installment }
}

pub fn DateChange.promise_id(self) -> PromiseId {
  PromiseId { order: @order, line: @line, installment: @installment }
}

pub fn Cancellation.promise_id(self) -> PromiseId {
  PromiseId { order: @order, line: @line, installment: @installment }
}

// The code and its claims both match records by these ids, so a slip in one would be in both.
pub proof fn ids_match_by_every_field(
  line: OrderLine,
  promise: Promise,
  change: DateChange,
  row: Cancellation,
) {
  claim (line.id() == promise.line_id())
    == (line.order == promise.order and line.line == promise.line)
  claim (promise.id() == change.promise_id())
    == (promise.order == change.order
      and promise.line == change.line
      and promise.installment == change.installment)
  claim (promise.id() == row.promise_id())
    == (promise.order == row.order
      and promise.line == row.line
      and promise.installment == row.installment)
}

// One way in which a supplier's name is written, and an order that has it.
pub data Spelling { supplier: Text, order: Text }

pub Spelling is Shown {
  fn text(self) -> Text { "\"{spelled_out(@supplier)}\" on order {@order}" }
}

// A way in which records contradict each other, so that any rating from them would be a guess.
pub type Conflict =
  | lookalike_names(name: Text, spellings: List<Spelling>)
  | repeated_line(LineId)
  | two_suppliers(order: Text)
  | repeated_promise(PromiseId)
  | unknown_line(LineId)
  | overpromised(LineId)
  | underpromised(LineId)
  | unknown_promise(PromiseId)
  | repeated_receipt(Text)
  | too_many_units
  | unknown_receipt(Text)
  | overrejected(receipt: Text)
  | unknown_cancelled_promise(PromiseId)
  | overcancelled(PromiseId)

pub Conflict is Shown {
  fn text(self) -> Text {
    match self {
      :lookalike_names(name, spellings) => "supplier {name} has spellings that look alike: {spellings.map(one => one.text()).join(", ")}"
      :repeated_line(line) => "{line} is listed twice"
      :two_suppliers(order) => "order {order} has more than one supplier"
      :repeated_promise(promise) => "{promise} is promised twice; a new date goes in the changes"
      :unknown_line(line) => "there's a promise for {line}, but no such order line"
      :overpromised(line) => "the promises for {line} add up to more than was ordered"
      :underpromised(line) => "the promises for {line} add up to less than was ordered"
      :unknown_promise(promise) => "there's a new date for {promise}, but no such promise"
      :repeated_receipt(receipt) => "receipt {receipt} is listed twice"
      :too_many_units => "the receipts add up to more than {Int.max_value().with_commas()} units"
      :unknown_receipt(receipt) => "there's a rejection for receipt {receipt}, but no such receipt"
      :overrejected(receipt) => "more units of receipt {receipt} were rejected than received"
      :unknown_cancelled_promise(promise) =>
        "there's a cancellation for {promise}, but no such promise"
      :overcancelled(promise) => "more units of {promise} were cancelled than promised"
    }
  }
}

// The records have no Conflict.
pub spec fn is_consistent(loaded: Records) -> Bool {
  names_fit(loaded.lines)
    and lines_fit(loaded.lines)
    and promises_fit(loaded.promises, loaded.lines)
    and changes_fit(loaded.changes, loaded.promises)
    and receipts_fit(loaded.receipts)
    and rejections_fit(loaded.rejections, loaded.receipts)
    and cancellations_fit(loaded.cancellations, loaded.promises)
}

pub spec fn names_fit(lines: [OrderLine]) -> Bool {
  every a in lines {
    every b in lines {
      if plain_name(a.supplier) == plain_name(b.supplier) { a.supplier == b.supplier }
    }
  }
}

pub spec fn lines_fit(lines: [OrderLine]) -> Bool {
  lines.all_distinct(line => line.id()) and every a in lines {
    every b in lines {
      if a.order == b.order { a.supplier == b.supplier }
    }
  }
}

pub spec fn promises_fit(promises: [Promise], lines: [OrderLine]) -> Bool {
  promises.all_distinct(promise => promise.id())
    and (every promise in promises {
      any line in lines { line.id() == promise.line_id() }
    })
    and every line in lines { units_promised(promises, line.id()) == line.quantity }
}

pub spec fn changes_fit(changes: [DateChange], promises: [Promise]) -> Bool {
  every change in changes {
    any promise in promises { promise.id() == change.promise_id() }
  }
}

pub spec fn receipts_fit(receipts: [Receipt]) -> Bool {
  receipts.all_distinct(receipt => receipt.receipt)
    and receipts.sum(receipt => Int(receipt.quantity)) <= Int.max_value()
}

pub spec fn rejections_fit(rejections: [Rejection], receipts: [Receipt]) -> Bool {
  (every rejection in rejections {
    any receipt in receipts { receipt.receipt == rejection.receipt }
  })
    and every receipt in receipts {
      units_rejected(rejections, receipt.receipt) <= receipt.quantity
    }
}

pub spec fn cancellations_fit(cancellations: [Cancellation], promises: [Promise]) -> Bool {
  (every row in cancellations {
    any promise in promises { promise.id() == row.promise_id() }
  })
    and every promise in promises {
      units_cancelled(cancellations, promise.id()) <= promise.quantity
    }
}

pub spec fn units_promised(promises: [Promise], line: LineId) -> Int {
  promises.sum(promise => if promise.line_id() == line { Int(promise.quantity) } else { 0 })
}

pub spec fn units_rejected(rejections: [Rejection], id: Text) -> Int {
  rejections.sum(rejection => if rejection.receipt == id { Int(rejection.quantity) } else { 0 })
}

pub spec fn units_cancelled(cancellations: [Cancellation], id: PromiseId) -> Int {
  cancellations.sum(row => if row.promise_id() == id { Int(row.quantity) } else { 0 })
}

// The rejected units of each receipt that has any.
pub fn rejected_by_receipt(rejections: [Rejection]) -> Map<Text, Int> {
  claim every id: Text { (result.get(id) else 0) == units_rejected(rejections, id) }

  var rejected = Map<Text, Int>()
  for at, rejection in rejections {
    invariant every id: Text {
      (rejected.get(id) else 0) == units_rejected(rejections[..at], id)
    }

    rejected.get_or_insert(rejection.receipt, 0) += rejection.quantity
  }

  rejected
}

// Fails with the first Conflict that it finds.
pub fn Records.validate(self) {
  claim succeeds == is_consistent(self)

  validate_names(@lines)
  validate_lines(@lines)
  validate_promises(@promises, @lines)
  validate_changes(@changes, @promises)
  validate_receipts(@receipts)
  validate_rejections(@rejections, @receipts)
  validate_cancellations(@cancellations, @promises)
}

fn validate_names(lines: [OrderLine]) {
  claim succeeds == names_fit(lines)

  var spelled = Set<Text>(), seen = Set<Text>()
  for at, line in lines {
    invariant names_fit(lines[..at])
    invariant every done in lines[..at] {
      spelled.has(done.supplier) and seen.has(plain_name(done.supplier))
    }

    invariant every supplier in spelled {
      any done in lines[..at] { done.supplier == supplier }
    }

    invariant every name in seen {
      any done in lines[..at] { plain_name(done.supplier) == name }
    }

    if spelled.has(line.supplier) { continue }
    spelled.add(line.supplier)
    name = plain_name(line.supplier)
    if not seen.add(name) {
      fail Conflict.lookalike_names(name, spellings_of(name, lines))
    }
  }
}

fn spellings_of(name: Str, lines: [OrderLine]) -> List<Spelling> {
  lines
    .filter(line => plain_name(line.supplier) == name)
    .group_by(line => Text(line.supplier))
    .map((supplier, own) => Spelling { supplier, order: own[0].order })
}

fn validate_lines(lines: [OrderLine]) {
  claim succeeds == lines_fit(lines)

  var seen = Set<LineId>(), suppliers = Map<Text, Text>()
  for at, line in lines {
    invariant lines_fit(lines[..at])
    invariant every id: LineId {
      seen.has(id) == any done in lines[..at] { done.id() == id }
    }

    invariant every done in lines[..at] { suppliers.get(done.order) == done.supplier }
    invariant every order, _ in suppliers {
      any done in lines[..at] { done.order == order }
    }

    if not seen.add(line.id()) { fail Conflict.repeated_line(line.id()) }
    if suppliers.get_or_insert(line.order, line.supplier) != line.supplier {
      fail Conflict.two_suppliers(line.order)
    }
  }
}

// Every ordered unit needs a date, or a supplier could escape its score by promising nothing.
fn validate_promises(promises: [Promise], lines: [OrderLine]) {
  proved require lines_fit(lines)
  claim succeeds == promises_fit(promises, lines)

  var seen = Set<PromiseId>(), unpromised = Map.of(lines, line => (line.id(), Int(line.quantity)))
  for at, promise in promises {
    invariant promises[..at].all_distinct(done => done.id())
    invariant every id: PromiseId {
      seen.has(id) == any done in promises[..at] { done.id() == id }
    }

    invariant every done in promises[..at] { unpromised.has(done.line_id()) }
    invariant every id, left in unpromised {
      left >= 0 and any line in lines { line.id() == id }
    }

    invariant every line in lines {
      unpromised.get(line.id()) is some(left)
        and left == line.quantity - units_promised(promises[..at], line.id())
    }

    if not seen.add(promise.id()) { fail Conflict.repeated_promise(promise.id()) }
    edit left = unpromised.get(promise.line_id()) else fail Conflict.unknown_line(promise.line_id())
    if promise.quantity > left { fail Conflict.overpromised(promise.line_id()) }
    left -= promise.quantity
  }

  for line, left in unpromised {
    if left > 0 { fail Conflict.underpromised(line) }
  }
}

fn validate_changes(changes: [DateChange], promises: [Promise]) {
  claim succeeds == changes_fit(changes, promises)

  known = Set.of(promises.map(promise => promise.id()))
  for change in changes {
    if not known.has(change.promise_id()) { fail Conflict.unknown_promise(change.promise_id()) }
  }
}

// The total is checked here so that no later sum of received units can overflow.
fn validate_receipts(receipts: [Receipt]) {
  claim succeeds == receipts_fit(receipts)

  var seen = Set<Text>(), total = 0
  for receipt in receipts {
    if not seen.add(receipt.receipt) { fail Conflict.repeated_receipt(receipt.receipt) }
    total = total.checked_add(receipt.quantity) else fail Conflict.too_many_units
  }
}

fn validate_rejections(rejections: [Rejection], receipts: [Receipt]) {
  proved require receipts_fit(receipts)
  claim succeeds == rejections_fit(rejections, receipts)

  var accepted = Map.of(receipts, receipt => (Text(receipt.receipt), Int(receipt.quantity)))
  for at, rejection in rejections {
    invariant every done in rejections[..at] { accepted.has(done.receipt) }
    invariant every id, left in accepted {
      left >= 0 and any receipt in receipts { receipt.receipt == id }
    }

    invariant every receipt in receipts {
      accepted.get(receipt.receipt) is some(left)
        and left == receipt.quantity - units_rejected(rejections[..at], receipt.receipt)
    }

    edit left =
      accepted.get(rejection.receipt) else fail Conflict.unknown_receipt(rejection.receipt)
    if rejection.quantity > left { fail Conflict.overrejected(rejection.receipt) }
    left -= rejection.quantity
  }
}

fn validate_cancellations(cancellations: [Cancellation], promises: [Promise]) {
  proved require promises.all_distinct(promise => promise.id())
  claim succeeds == cancellations_fit(cancellations, promises)

  if cancellations.is_empty() { return }
  var uncancelled = Map.of(promises, promise => (promise.id(), Int(promise.quantity)))
  for at, row in cancellations {
    invariant every done in cancellations[..at] { uncancelled.has(done.promise_id()) }
    invariant every id, left in uncancelled {
      left >= 0 and any promise in promises { promise.id() == id }
    }

    invariant every promise in promises {
      uncancelled.get(promise.id()) is some(left)
        and left == promise.quantity - units_cancelled(cancellations[..at], promise.id())
    }

    id = row.promise_id()
    edit left = uncancelled.get(id) else fail Conflict.unknown_cancelled_promise(id)
    if row.quantity > left { fail Conflict.overcancelled(id) }
    left -= row.quantity
  }
}
