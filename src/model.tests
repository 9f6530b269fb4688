// A slow model of the rules in README.md and NOTES.md, which moves one unit at a time and calls
// nothing of the library's. agreement.tests compares the library with it.
import ./generator { Cut, Day, Order, Owed, Truck, cuts_of, first_day, last_day }
import ./helpers { day }

pub data Account {
  owed: Owed,
  installment: Int,
  deadline: Int,
  wanted: Int,
  quantity: Int,  // what's left after the excused cuts
  charged: List<Cut>,
  good: Int = 0,
  punctual: Int = 0,
  bad: Int = 0,
}

// The day that it's due, after the postponements that the buyer asked for in time.
pub fn deadline_of(owed: Owed) -> Int {
  var deadline = Int(owed.day)
  for today in 1..=9 {
    for move in owed.moves {
      if move.asked_by is :supplier or move.on_day != today { continue }
      if today <= deadline { deadline = max(deadline, move.to_day) }
    }
  }

  deadline
}

fn open_account(owed: Owed, installment: Int, cuts: [Cut]) -> Account {
  deadline = deadline_of(owed)
  var wanted = Int(owed.day)
  for move in owed.moves {
    if move.asked_by is :buyer { wanted = max(wanted, move.to_day) }
  }

  var quantity = Int(owed.quantity), charged = List<Cut>()
  for cut in cuts {
    if cut.cause is :buyer and cut.day <= deadline {
      quantity -= cut.quantity
    } else {
      charged.push(cut)
    }
  }

  Account { owed, installment, deadline, wanted, quantity, charged }
}

// The good units that it takes to be full.
fn Account.needs(self, today: Int) -> Int {
  @quantity - @charged.filter(cut => today > max(Int(cut.day), @deadline)).sum(cut => cut.quantity)
}

// Whether all that was due of its order and item had come by its deadline.
fn Account.was_met(self, accounts: [Account], trucks: [Truck]) -> Bool {
  goods = (@owed.order, @owed.line.item)
  due = accounts.filter(
    other => (other.owed.order, other.owed.line.item) == goods and other.deadline <= @deadline
  )
  came = trucks.filter(truck => (truck.order, truck.line.item) == goods and truck.day <= @deadline)
  came.sum(truck => truck.quantity - truck.bad()) >= due.sum(other => other.quantity)
}

fn Account.awaits(self, truck: Truck) -> Bool {
  @owed.order == truck.order and @owed.line.item == truck.line.item and @good < @needs(truck.day)
}

// Whether the next unit that it lacks was charged by a row that's dated by its deadline.
fn Account.lacks_only_waiting_units(self) -> Bool {
  @good >= @quantity - @charged.filter(cut => cut.day <= @deadline).sum(cut => cut.quantity)
}

fn next_to_fill(accounts: [Account], truck: Truck) -> Int? {
  first_open = accounts.find_where(account => account.awaits(truck))
  if truck.bad() == truck.quantity { return first_open }
  accounts.find_where(account => account.awaits(truck) and not account.lacks_only_waiting_units())
    else first_open
}

// Hands out good units of this truck, and returns the number that nothing took.
fn hand_out(edit accounts: [Account], truck: Truck, units: Int) -> Int {
  var spare = 0
  for _ in 0..units {
    at = next_to_fill(accounts, truck) else {
      spare += 1
      continue
    }

    accounts[at].good += 1
    if truck.day <= accounts[at].deadline { accounts[at].punctual += 1 }
  }

  spare
}

// Returns the number of units that nothing took.
fn unload(edit accounts: [Account], truck: Truck) -> Int {
  var if_sound = copy accounts
  total = truck.quantity - hand_out(edit if_sound, truck, truck.quantity)
  if total == 0 { return truck.quantity }
  var running = 0, shared = 0
  for at in 0..accounts.size {
    running += if_sound[at].good - accounts[at].good
    while shared * total < truck.bad() * running {
      accounts[at].bad += 1
      shared += 1
    }
  }

  hand_out(edit accounts, truck, truck.quantity - truck.bad())
}

// `spares` has each receipt that left units over, with their number and the reason.
pub data Dock { accounts: List<Account>, spares: List<Text> }

pub fn run_dock(owed: [Owed], trucks: [Truck], cuts: [Cut]) -> Dock {
  var accounts =
    List.filled_by(owed.size, at => open_account(owed[at], at, cuts_of(owed, at, cuts)))
  accounts.retain(account => account.quantity > 0)
  for at in 0..accounts.size {
    if accounts[at].was_met(accounts, trucks) { accounts[at].wanted = accounts[at].deadline }
  }

  var spares = List<Text>()
  for today in 1..=9 {
    accounts.sort_by(account => {
      turn = if today <= account.deadline { account.deadline } else { account.wanted }
      (turn, account.wanted, account.owed.line.number, account.installment)
    })

    todays = List.filled_by(trucks.size, at => at).filter(at => trucks[at].day == today)
    flawed = todays
      .filter(at => trucks[at].bad() > 0)
      .sorted_by(at => (-trucks[at].bad(), Int(trucks[at].quantity)))
    for at in flawed + todays.filter(at => trucks[at].bad() == 0) {
      truck = trucks[at]
      spare = unload(edit accounts, truck)
      was_ordered = owed.any(one => one.order == truck.order and one.line.item == truck.line.item)
      reason = if was_ordered { "surplus" } else { "not_ordered" }
      if spare > 0 {
        spares.push("{day(today)} {at.zero_pad(6)} {spare} {reason}")
      }
    }
  }

  Dock { accounts, spares: spares.sorted() }
}

// Complete, punctual and defect-free, in hundredths of a percent.
fn Account.shares(self) -> [Int; 3] {
  if @good == 0 { return [0, 0, 0] }
  [@good * 10_000 / @quantity, @punctual * 10_000 / @quantity, @good * 10_000 / (@good + @bad)]
}

fn weigh(shares: [Int; 3]) -> Int { 20 * shares[0] + 45 * shares[1] + 35 * shares[2] }

fn Account.points(self) -> Int { weigh(@shares()) }

// The three figures of a supplier's row, from each of its deliveries' shares.
fn figures(shares: [[Int; 3]]) -> List<Int> {
  List.filled_by(3, measure => shares.sum(one => one[measure]) / shares.size)
}

fn grade(shares: [[Int; 3]], minimum: Int, floor: Int) -> Str {
  if shares.size < minimum { return "unrated" }
  mean = shares.sum(one => weigh(one)) / shares.size
  if mean < 400_000 { return "probation" }
  if figures(shares).any(figure => figure < floor) { return "probation (floor)" }
  if mean >= 750_000 { "preferred" } else { "approved" }
}

fn perfect_needed(shares: [[Int; 3]], minimum: Int, floor: Int) -> Int {
  goals: List<Str> = if grade(shares, minimum, floor) is "approved" | "preferred" {
    ["preferred"]
  } else {
    ["approved", "preferred"]
  }

  var longer = copy shares
  while not goals.has(grade(longer, minimum, floor)) { longer.push([10_000; 3]) }
  longer.size - shares.size
}

// A scorecard in plain values. The score, the averages and a cost are in hundredths.
pub data Card {
  supplier: Text,
  rating: Text,
  deliveries: Int,
  points: Int,
  score: Int?,
  averages: List<Int>,
  needed: Int,
  still_owed: Int,
  losses: List<Hurt>,
}

pub data Hurt { order: Text, points: Int, cost: Int, installments: Set<Int> }

fn model_losses(due: [Account]) -> List<Hurt> {
  var losses = List<Hurt>()
  for order in Order.all {
    flawed = due.filter(account => account.owed.order == order and account.points() < 1_000_000)
    if flawed.is_empty() { continue }
    points = flawed.sum(account => 1_000_000 - account.points())
    losses.push(Hurt {
      order: order.name,
      points,
      cost: (points + 50 * due.size) / (100 * due.size),
      installments: Set.of(flawed.map(account => account.installment)),
    })
  }

  losses.sorted_by(loss => -loss.points)
}

fn model_card(accounts: [Account], supplier: Str, minimum: Int, floor: Int) -> Card {
  due = accounts.filter(
    account => account.owed.order.supplier == supplier and first_day <= account.wanted <= last_day
  )

  points = due.map(account => account.points())
  shares = due.map(account => account.shares())
  Card {
    supplier,
    rating: grade(shares, minimum, floor),
    deliveries: due.size,
    points: points.sum(),
    score: if due.is_empty() { none } else { points.sum() / due.size / 100 },
    averages: if due.is_empty() { [] } else { figures(shares) },
    needed: perfect_needed(shares, minimum, floor),
    still_owed: due.sum(
      account => max(account.quantity - account.good - account.charged.sum(cut => cut.quantity), 0)
    ),
    losses: model_losses(due),
  }
}

pub fn model_cards(owed: [Owed], accounts: [Account], minimum: Int, floor: Int) -> List<Card> {
  names = Set.of(owed.map(one => one.order.supplier)).keys().sorted()
  by_name = names.map(name => model_card(accounts, name, minimum, floor))
  rated = by_name.filter(card => card.rating != "unrated")
  rated.sorted_by(card => -(card.score else panic("a rated supplier has deliveries")))
    + by_name.filter(card => card.rating == "unrated")
}

pub fn model_delivery(account: Account) -> Text {
  dates = (day(account.deadline), day(account.wanted))
  "{account.installment} {dates} {account.good} {account.punctual} {account.bad}"
}

// The installment, and the excused, charged and had-come units, of each row of "Cancelled units".
pub fn model_cancelled(
  owed: [Owed],
  cuts: [Cut],
  accounts: [Account],
) -> List<(Int, Int, Int, Int)> {
  List
    .filled_by(owed.size, at => open_account(owed[at], at, cuts_of(owed, at, cuts)))
    .filter(opened => not cuts_of(owed, opened.installment, cuts).is_empty())
    .filter(opened => first_day <= opened.deadline <= last_day)
    .sorted_by(
      opened => (opened.owed.order.supplier, opened.owed.order.name, opened.owed.line.number)
    )
    .map(opened => {
      got = accounts.filter(one => one.installment == opened.installment).sum(one => one.good)
      total = opened.charged.sum(cut => cut.quantity)
      charged = min(total, opened.quantity - got)
      (opened.installment, opened.owed.quantity - opened.quantity, charged, total - charged)
    })
}

// The furthest of the supplier's dates that went past all that had been agreed when it gave them.
pub fn model_slip(owed: Owed) -> Day? {
  owed.moves
    .filter(move => move.asked_by is :supplier and move.to_day > owed.day)
    .filter(
      move => not owed.moves.any(
        other => other.asked_by is :buyer
          and other.on_day <= move.on_day
          and other.to_day >= move.to_day
      )
    )
    .map(move => move.to_day)
    .max()
}
