// Compares the library with a slow model of README.md's rules, which moves one unit at a time and
// calls nothing of the library's.
import ./helpers { day, ordered, promised, received }
import ./measures { Weights }
import ./rating { Standards }
import ./records { DateChange, Party, Records, Rejection }
import ./scorecard { Period, Terms, review }

// There are few of everything, so that records often overlap and dates often tie.
type Day = Int where 1 <= it <= 9
type Count = Int where 1 <= it <= 6
type Defects = Int where 0 <= it <= 6
type Minimum = Int where 1 <= it <= 4

table Order | supplier: Str {
  a         | "Acme"
  b         | "Acme"
  c         | "Borg"
}

table Line | number: Int | item: Str {
  first    | 1           | "bolt"
  second   | 2           | "nut"
  third    | 3           | "bolt"
}

data Move { asked_by: Party, on_day: Day, to_day: Day }
data Owed { order: Order, line: Line, quantity: Count, day: Day, moves: List<Move> }
data Truck { order: Order, line: Line, quantity: Count, defects: Defects, day: Day }

const first_day = 2
const last_day = 7

fn Truck.bad(self) -> Int { min(@defects, @quantity) }

fn records_of(owed: [Owed], trucks: [Truck]) -> Records {
  var loaded = Records {}
  for (order, line), parts in owed.group_by(one => (one.order, one.line)) {
    quantity = parts.sum(one => one.quantity)
    loaded.lines.push(ordered(quantity, order.name, line.number, order.supplier, line.item))
  }

  for at, one in owed {
    loaded.promises.push(promised(one.quantity, one.day, one.order.name, one.line.number, at))
    for move in one.moves {
      loaded.changes.push(DateChange {
        order: one.order.name,
        line: one.line.number,
        installment: at,
        asked_by: move.asked_by,
        asked_on: day(move.on_day),
        new_date: day(move.to_day),
      })
    }
  }

  for at, truck in trucks {
    receipt = at.zero_pad(6)
    loaded.receipts.push(
      received(receipt, truck.quantity, truck.day, truck.order.name, truck.line.item)
    )
    for _ in 0..truck.bad() { loaded.rejections.push(Rejection { receipt, quantity: 1 }) }
  }

  loaded
}

data Account {
  owed: Owed,
  deadline: Int,
  wanted: Int,
  good: Int = 0,
  punctual: Int = 0,
  bad: Int = 0,
  bad_on_this_truck: Int = 0,
}

fn open_account(owed: Owed) -> Account {
  var deadline = Int(owed.day), wanted = Int(owed.day)
  for today in 1..=9 {
    for move in owed.moves {
      if move.asked_by is :supplier or move.on_day != today { continue }
      wanted = max(wanted, move.to_day)
      if today <= deadline { deadline = max(deadline, move.to_day) }
    }
  }

  Account { owed, deadline, wanted }
}

fn Account.awaits(self, truck: Truck) -> Bool {
  @owed.order == truck.order and @owed.line.item == truck.line.item and @good < @owed.quantity
}

// Returns the number of units that nothing took.
fn unload(edit accounts: [Account], truck: Truck) -> Int {
  last_open = accounts.find_last_where(account => account.awaits(truck)) else return truck.quantity
  var spare = 0
  for _ in 0..truck.quantity - truck.bad() {
    at = accounts.find_where(account => account.awaits(truck)) else {
      spare += 1
      continue
    }

    accounts[at].good += 1
    if truck.day <= accounts[at].deadline { accounts[at].punctual += 1 }
  }

  for edit account in accounts { account.bad_on_this_truck = 0 }
  for _ in 0..truck.bad() {
    at = accounts.find_where(
      account => account.awaits(truck)
        and account.good + account.bad_on_this_truck < account.owed.quantity
    ) else last_open
    accounts[at].bad += 1
    accounts[at].bad_on_this_truck += 1
  }

  spare
}

fn Account.points(self) -> Int {
  if @good == 0 { return 0 }
  20 * (@good * 10_000 / @owed.quantity)
    + 45 * (@punctual * 10_000 / @owed.quantity)
    + 35 * (@good * 10_000 / (@good + @bad))
}

fn grade(points: [Int], minimum: Int) -> Str {
  if points.size < minimum { return "unrated" }
  mean = points.sum() / points.size
  if mean >= 750_000 { "preferred" } else if mean >= 400_000 { "approved" } else { "probation" }
}

fn perfect_needed(points: [Int], minimum: Int) -> Int {
  goals: List<Str> = if grade(points, minimum) is "approved" | "preferred" {
    ["preferred"]
  } else {
    ["approved", "preferred"]
  }

  var longer = copy points
  while not goals.has(grade(longer, minimum)) { longer.push(1_000_000) }
  longer.size - points.size
}

fn model_card(accounts: [Account], supplier: Str, minimum: Int) -> Text {
  due = accounts.filter(
    account => account.owed.order.supplier == supplier and first_day <= account.wanted <= last_day
  )

  points = due.map(account => account.points())
  losses = Order.all
    .map(
      order => (
        order.name,
        due.sum(one => if one.owed.order == order { 1_000_000 - one.points() } else { 0 }),
      )
    )
    .filter(loss => loss.1 > 0)
    .sorted_by(loss => -loss.1)

  "{supplier} {grade(points, minimum)} {points.size} {points.sum()} {perfect_needed(points, minimum)} {losses}"
}

fn real_card(card: scorecard.Scorecard) -> Text {
  needed = if card.next_step is :perfect_deliveries(count) { count } else { 0 }
  losses = card.losses.map(loss => (loss.order, loss.points))
  "{card.supplier} {card.rating.name} {card.tally.deliveries} {card.tally.points} {needed} {losses}"
}

fn terms_with(minimum: Minimum) -> Terms {
  Terms {
    period: Period { first: day(first_day), last: day(last_day) },
    weights: Weights { complete: 20, punctual: 45, defect_free: 35 },
    standards: Standards { preferred: 75, approved: 40, minimum_deliveries: minimum },
  }
}

test "a review agrees with the model" (owed: List<Owed>, trucks: List<Truck>, minimum: Minimum) {
  var accounts = owed.map(one => open_account(one)), spare = 0
  accounts.sort_by(account => (account.wanted, account.owed.line.number))
  for truck in trucks.sorted_by(truck => truck.day) { spare += unload(edit accounts, truck) }

  suppliers = Set.of(owed.map(one => one.order.supplier)).keys()
  found = review(records_of(owed, trucks), terms_with(minimum))
  expect found.scorecards.map(card => real_card(card)).sorted()
    == suppliers.map(supplier => model_card(accounts, supplier, minimum)).sorted()
  expect found.traced.unapplied.sum(part => part.units) == spare
}

test "the order of the rows doesn't matter" (owed: List<Owed>, trucks: List<Truck>) {
  loaded = records_of(owed, trucks)
  reversed = Records {
    lines: loaded.lines.reversed(),
    promises: loaded.promises.reversed(),
    changes: loaded.changes.reversed(),
    receipts: loaded.receipts.reversed(),
    rejections: loaded.rejections.reversed(),
  }

  expect review(reversed, terms_with(2)) == review(loaded, terms_with(2))
}
