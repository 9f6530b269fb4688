// Compares the library with a slow model of README.md's rules, which moves one unit at a time and
// calls nothing of the library's.
import time { Date }
import ./generator {
  Cut, Day, Floor, Minimum, Order, Owed, Truck, cuts_of, first_day, last_day, promises_of_one_item,
  records_of, terms_with, trucks_of_one_item, with_own_trucks,
}
import ./helpers { day, ordered, promised, received }
import ./matching { Commitment, Delivery, trace_receipts }
import ./records { Promise, PromiseId, Records }
import ./report
import ./schedule { Due }
import ./scorecard { Period, Review, Scorecard, Terms, review }

data Account {
  owed: Owed,
  installment: Int,
  deadline: Int,
  wanted: Int,
  quantity: Int,  // what's left after the excused cuts
  charged: List<Cut>,
  good: Int = 0,
  punctual: Int = 0,
  bad: Int = 0,
}

// The day that it's due, after the postponements that the buyer asked for in time.
pub fn deadline_of(owed: Owed) -> Int {
  var deadline = Int(owed.day)
  for today in 1..=9 {
    for move in owed.moves {
      if move.asked_by is :supplier or move.on_day != today { continue }
      if today <= deadline { deadline = max(deadline, move.to_day) }
    }
  }

  deadline
}

fn open_account(owed: Owed, installment: Int, cuts: [Cut]) -> Account {
  deadline = deadline_of(owed)
  var wanted = Int(owed.day)
  for move in owed.moves {
    if move.asked_by is :buyer { wanted = max(wanted, move.to_day) }
  }

  var quantity = Int(owed.quantity), charged = List<Cut>()
  for cut in cuts {
    if cut.cause is :buyer and cut.day <= deadline {
      quantity -= cut.quantity
    } else {
      charged.push(cut)
    }
  }

  Account { owed, installment, deadline, wanted, quantity, charged }
}

// The good units that it takes to be full.
fn Account.needs(self, today: Int) -> Int {
  @quantity - @charged.filter(cut => today > max(Int(cut.day), @deadline)).sum(cut => cut.quantity)
}

// Whether all that was due of its order and item had come by its deadline.
fn Account.was_met(self, accounts: [Account], trucks: [Truck]) -> Bool {
  goods = (@owed.order, @owed.line.item)
  due = accounts.filter(
    other => (other.owed.order, other.owed.line.item) == goods and other.deadline <= @deadline
  )
  came = trucks.filter(truck => (truck.order, truck.line.item) == goods and truck.day <= @deadline)
  came.sum(truck => truck.quantity - truck.bad()) >= due.sum(other => other.quantity)
}

fn Account.awaits(self, truck: Truck) -> Bool {
  @owed.order == truck.order and @owed.line.item == truck.line.item and @good < @needs(truck.day)
}

// Whether the next unit that it lacks was charged by a row that's dated by its deadline.
fn Account.is_holding_back(self) -> Bool {
  @good >= @quantity - @charged.filter(cut => cut.day <= @deadline).sum(cut => cut.quantity)
}

fn next_to_fill(accounts: [Account], truck: Truck) -> Int? {
  first_open = accounts.find_where(account => account.awaits(truck))
  if truck.bad() == truck.quantity { return first_open }
  accounts.find_where(account => account.awaits(truck) and not account.is_holding_back())
    else first_open
}

// Hands out good units of this truck, and returns the number that nothing took.
fn hand_out(edit accounts: [Account], truck: Truck, units: Int) -> Int {
  var spare = 0
  for _ in 0..units {
    at = next_to_fill(accounts, truck) else {
      spare += 1
      continue
    }

    accounts[at].good += 1
    if truck.day <= accounts[at].deadline { accounts[at].punctual += 1 }
  }

  spare
}

// Returns the number of units that nothing took.
fn unload(edit accounts: [Account], truck: Truck) -> Int {
  var if_sound = copy accounts
  total = truck.quantity - hand_out(edit if_sound, truck, truck.quantity)
  if total == 0 { return truck.quantity }
  var running = 0, shared = 0
  for at in 0..accounts.size {
    running += if_sound[at].good - accounts[at].good
    while shared * total < truck.bad() * running {
      accounts[at].bad += 1
      shared += 1
    }
  }

  hand_out(edit accounts, truck, truck.quantity - truck.bad())
}

// `spares` has each receipt that left units over, with their number and the reason.
data Dock { accounts: List<Account>, spares: List<Text> }

fn run_dock(owed: [Owed], trucks: [Truck], cuts: [Cut]) -> Dock {
  var accounts =
    List.filled_by(owed.size, at => open_account(owed[at], at, cuts_of(owed, at, cuts)))
  accounts.retain(account => account.quantity > 0)
  for at in 0..accounts.size {
    if accounts[at].was_met(accounts, trucks) { accounts[at].wanted = accounts[at].deadline }
  }

  var spares = List<Text>()
  for today in 1..=9 {
    accounts.sort_by(account => {
      turn = if today <= account.deadline { account.deadline } else { account.wanted }
      (turn, account.wanted, account.owed.line.number, account.installment)
    })

    todays = List.filled_by(trucks.size, at => at).filter(at => trucks[at].day == today)
    flawed = todays
      .filter(at => trucks[at].bad() > 0)
      .sorted_by(at => (-trucks[at].bad(), Int(trucks[at].quantity)))
    for at in flawed + todays.filter(at => trucks[at].bad() == 0) {
      truck = trucks[at]
      spare = unload(edit accounts, truck)
      was_ordered = owed.any(one => one.order == truck.order and one.line.item == truck.line.item)
      reason = if was_ordered { "surplus" } else { "not_ordered" }
      if spare > 0 {
        spares.push("{day(today)} {at.zero_pad(6)} {spare} {reason}")
      }
    }
  }

  Dock { accounts, spares: spares.sorted() }
}

// Complete, punctual and defect-free, in hundredths of a percent.
fn Account.shares(self) -> [Int; 3] {
  if @good == 0 { return [0, 0, 0] }
  [@good * 10_000 / @quantity, @punctual * 10_000 / @quantity, @good * 10_000 / (@good + @bad)]
}

fn weigh(shares: [Int; 3]) -> Int { 20 * shares[0] + 45 * shares[1] + 35 * shares[2] }

fn Account.points(self) -> Int { weigh(@shares()) }

// The three figures of a supplier's row, from each of its deliveries' shares.
fn figures(shares: [[Int; 3]]) -> List<Int> {
  List.filled_by(3, measure => shares.sum(one => one[measure]) / shares.size)
}

fn grade(shares: [[Int; 3]], minimum: Int, floor: Int) -> Str {
  if shares.size < minimum { return "unrated" }
  mean = shares.sum(one => weigh(one)) / shares.size
  if mean < 400_000 { return "probation" }
  if figures(shares).any(figure => figure < floor) { return "probation (floor)" }
  if mean >= 750_000 { "preferred" } else { "approved" }
}

fn perfect_needed(shares: [[Int; 3]], minimum: Int, floor: Int) -> Int {
  goals: List<Str> = if grade(shares, minimum, floor) is "approved" | "preferred" {
    ["preferred"]
  } else {
    ["approved", "preferred"]
  }

  var longer = copy shares
  while not goals.has(grade(longer, minimum, floor)) { longer.push([10_000; 3]) }
  longer.size - shares.size
}

// A scorecard in plain values. The score, the averages and a cost are in hundredths.
data Card {
  supplier: Text,
  rating: Text,
  deliveries: Int,
  points: Int,
  score: Int?,
  averages: List<Int>,
  needed: Int,
  still_owed: Int,
  losses: List<Hurt>,
}

data Hurt { order: Text, points: Int, cost: Int, installments: Set<Int> }

fn model_losses(due: [Account]) -> List<Hurt> {
  var losses = List<Hurt>()
  for order in Order.all {
    flawed = due.filter(account => account.owed.order == order and account.points() < 1_000_000)
    if flawed.is_empty() { continue }
    points = flawed.sum(account => 1_000_000 - account.points())
    losses.push(Hurt {
      order: order.name,
      points,
      cost: (points + 50 * due.size) / (100 * due.size),
      installments: Set.of(flawed.map(account => account.installment)),
    })
  }

  losses.sorted_by(loss => -loss.points)
}

fn model_card(accounts: [Account], supplier: Str, minimum: Int, floor: Int) -> Card {
  due = accounts.filter(
    account => account.owed.order.supplier == supplier and first_day <= account.wanted <= last_day
  )

  points = due.map(account => account.points())
  shares = due.map(account => account.shares())
  Card {
    supplier,
    rating: grade(shares, minimum, floor),
    deliveries: due.size,
    points: points.sum(),
    score: if due.is_empty() { none } else { points.sum() / due.size / 100 },
    averages: if due.is_empty() { [] } else { figures(shares) },
    needed: perfect_needed(shares, minimum, floor),
    still_owed: due.sum(
      account => max(account.quantity - account.good - account.charged.sum(cut => cut.quantity), 0)
    ),
    losses: model_losses(due),
  }
}

fn model_cards(owed: [Owed], accounts: [Account], minimum: Int, floor: Int) -> List<Card> {
  names = Set.of(owed.map(one => one.order.supplier)).keys().sorted()
  by_name = names.map(name => model_card(accounts, name, minimum, floor))
  rated = by_name.filter(card => card.rating != "unrated")
  rated.sorted_by(card => -(card.score else panic("a rated supplier has deliveries")))
    + by_name.filter(card => card.rating == "unrated")
}

fn real_card(card: Scorecard) -> Card {
  Card {
    supplier: card.supplier,
    rating: if card.is_floored { "{card.rating.name} (floor)" } else { card.rating.name },
    deliveries: card.tally.deliveries,
    points: card.tally.points,
    score: card.tally.score().map(score => Int(score.units)),
    averages: if card.measures is some(mean) {
      [mean.complete.units, mean.punctual.units, mean.defect_free.units]
    } else {
      []
    },
    needed: if card.next_step is :perfect_deliveries(count) { count } else { 0 },
    still_owed: Int(card.still_owed),
    losses: card.losses.map(loss => Hurt {
      order: loss.order,
      points: loss.points,
      cost: loss.cost.units,
      installments: Set.of(loss.deliveries.map(one => one.commitment.promise.installment)),
    }),
  }
}

fn model_delivery(account: Account) -> Text {
  dates = (day(account.deadline), day(account.wanted))
  "{account.installment} {dates} {account.good} {account.punctual} {account.bad}"
}

fn real_delivery(delivery: Delivery) -> Text {
  owed = delivery.commitment
  dates = (owed.due.on_time_by, owed.due.wanted_by)
  "{owed.promise.installment} {dates} {delivery.accepted} {delivery.on_time()} {delivery.rejected()}"
}

// The installment, and the excused, charged and had-come units, of each row of "Cancelled units".
fn model_cancelled(owed: [Owed], cuts: [Cut], accounts: [Account]) -> List<(Int, Int, Int, Int)> {
  List
    .filled_by(owed.size, at => open_account(owed[at], at, cuts_of(owed, at, cuts)))
    .filter(opened => not cuts_of(owed, opened.installment, cuts).is_empty())
    .filter(opened => first_day <= opened.deadline <= last_day)
    .sorted_by(
      opened => (opened.owed.order.supplier, opened.owed.order.name, opened.owed.line.number)
    )
    .map(opened => {
      got = accounts.filter(one => one.installment == opened.installment).sum(one => one.good)
      total = opened.charged.sum(cut => cut.quantity)
      charged = min(total, opened.quantity - got)
      (opened.installment, opened.owed.quantity - opened.quantity, charged, total - charged)
    })
}

// The furthest of the supplier's dates that went past all that had been agreed when it gave them.
fn Owed.slip(self) -> Day? {
  @moves
    .filter(move => move.asked_by is :supplier and move.to_day > @day)
    .filter(
      move => not @moves.any(
        other => other.asked_by is :buyer
          and other.on_day <= move.on_day
          and other.to_day >= move.to_day
      )
    )
    .map(move => move.to_day)
    .max()
}

fn compare_with_model(
  owed: [Owed],
  trucks: [Truck],
  cuts: [Cut],
  minimum: Minimum,
  floor: Floor = 0,
) {
  dock = run_dock(owed, trucks, cuts)
  found = review(records_of(owed, trucks, cuts), terms_with(minimum, floor))
  expect found.traced.deliveries.map(delivery => real_delivery(delivery)).sorted()
    == dock.accounts.map(account => model_delivery(account)).sorted()
  expect found.traced.unapplied.map(
    part => "{part.receipt.date} {part.receipt.receipt} {part.units} {part.reason.name}"
  ) == dock.spares
  expect found.scorecards.map(card => real_card(card))
    == model_cards(owed, dock.accounts, minimum, floor)
  expect found.cancelled.map(
    row => (
      row.commitment.promise.installment,
      Int(row.excused),
      Int(row.charged),
      Int(row.had_come),
    )
  ) == model_cancelled(owed, cuts, dock.accounts)
}

test "a review agrees with the model" (owed: List<Owed>, trucks: List<Truck>, minimum: Minimum) {
  compare_with_model(owed, trucks, [], minimum)
}

test "a review with cancellations agrees with the model" (
  owed: List<Owed>,
  trucks: List<Truck>,
  cuts: List<Cut>,
  minimum: Minimum,
) {
  compare_with_model(owed, trucks, cuts, minimum)
  compare_with_model(promises_of_one_item(owed), trucks_of_one_item(trucks), cuts, minimum)
}

test "a review with a floor agrees with the model" (
  owed: List<Owed>,
  trucks: List<Truck>,
  cuts: List<Cut>,
  minimum: Minimum,
  floor: Floor,
) {
  compare_with_model(owed, trucks, cuts, minimum, floor)
  compare_with_model(owed, with_own_trucks(owed, trucks), cuts, minimum, floor)
}

test "the floor changes nothing in a review but the ratings and the ways up" (
  owed: List<Owed>,
  trucks: List<Truck>,
  cuts: List<Cut>,
  floor: Floor,
) {
  loaded = records_of(owed, with_own_trucks(owed, trucks), cuts)
  plain = review(loaded, terms_with(1))
  var found = review(loaded, terms_with(1, floor))
  for at, before in plain.scorecards {
    edit card = found.scorecards[at]
    if not card.is_floored { expect card.rating == before.rating }
    card = Scorecard {
      ..card,
      rating: before.rating,
      next_step: before.next_step,
      is_floored: false,
    }
  }

  expect found == plain
}

// The rows of one of the printed report's tables, with single spaces.
fn printed_rows(title: Str, found: Review, period: Period) -> List<Text> {
  printed = report.scorecards(found, period, 0)
  (_, some(rest)) = printed.cut_text("\n{title}\n") else return []
  rows = rest.cut_text("\n\n").0.lines()
  expect rows.size > 1
  rows[1..].map(row => row.words().list().join(" "))
}

test "each delivery that was promised by the period's end is counted or listed as postponed" (
  owed: List<Owed>,
  trucks: List<Truck>,
  cuts: List<Cut>,
) {
  period = Period { first: day(1), last: day(last_day) }
  found = review(records_of(owed, trucks, cuts), Terms { period })
  accounts = run_dock(owed, trucks, cuts).accounts.filter(account => account.owed.day <= last_day)
  listed = printed_rows("Postponed past the period", found, period)
  expect found.scorecards.sum(card => card.tally.deliveries) + listed.size == accounts.size

  // The list is the same whenever the period begins.
  expected = accounts
    .filter(account => account.wanted > last_day)
    .sorted_by(
      one => (one.owed.order.supplier, one.owed.order.name, one.owed.line.number, one.installment)
    )
    .map(account => {
      one = account.owed
      place = "{one.order.supplier} {one.order.name} {one.line.number}/{account.installment}"
      "{place} {one.line.item} {day(one.day)} {day(account.wanted)}"
    })

  last_only = Period { ..period, first: period.last }
  shorter = review(records_of(owed, trucks, cuts), Terms { period: last_only })
  expect listed == expected
    and printed_rows("Postponed past the period", shorter, last_only) == expected
}

test "the slips agree with the model" (owed: List<Owed>) {
  var slips = Map<PromiseId, Date>()
  for at, one in owed {
    id = PromiseId { order: one.order.name, line: one.line.number, installment: at }
    if one.slip() is some(to_day) { slips[id] = day(to_day) }
  }

  expect review(records_of(owed, []), terms_with(1)).slips == slips
}

test "the order of the rows doesn't matter" (
  owed: List<Owed>,
  trucks: List<Truck>,
  cuts: List<Cut>,
) {
  loaded = records_of(owed, trucks, cuts)
  reversed = Records {
    lines: loaded.lines.reversed(),
    promises: loaded.promises.reversed(),
    changes: loaded.changes.reversed(),
    receipts: loaded.receipts.reversed(),
    rejections: loaded.rejections.reversed(),
    cancellations: loaded.cancellations.reversed(),
  }

  expect review(reversed, terms_with(2)) == review(loaded, terms_with(2))
}

// A receipt's id is its truck's position.
test "the receipts' ids don't change any card" (
  drawn: List<Owed>,
  trucks: List<Truck>,
  cuts: List<Cut>,
) {
  owed = promises_of_one_item(drawn)
  came = trucks_of_one_item(trucks)
  first = review(records_of(owed, came, cuts), terms_with(1))
  renamed = review(records_of(owed, came.reversed(), cuts), terms_with(1))
  expect renamed.scorecards.map(card => real_card(card))
    == first.scorecards.map(card => real_card(card))
}

fn defects_by(last: Day, owed: [Owed], trucks: [Truck]) -> Int {
  review(
    records_of(promises_of_one_item(owed), trucks_of_one_item(trucks)),
    terms_with(1),
  ).traced.deliveries
    .flat_map(delivery => delivery.fills)
    .filter(fill => fill.receipt.date <= day(last))
    .sum(fill => fill.rejected)
}

test "a sound receipt hides no defect of its own day or an earlier one" (
  owed: List<Owed>,
  trucks: List<Truck>,
  extra: Truck,
) {
  sound: List<Truck> = [Truck { ..extra, defects: 0 }]
  expect defects_by(extra.day, owed, sound + trucks) == defects_by(extra.day, owed, trucks)
}

// What each promise takes of `truck`, which comes after `earlier`, as its good and rejected units.
fn parts_of(truck: Truck, owed: [Commitment], earlier: [Truck]) -> List<(Int, Int)> {
  loaded = records_of([], earlier + [truck])
  trace_receipts([], owed, loaded.receipts, loaded.rejections).deliveries.map(delivery => {
    fills = delivery.fills.filter(fill => fill.receipt.date == day(truck.day))
    expect fills.size <= 1 and fills.all(fill => fill.accepted + fill.rejected > 0)
    (fills.sum(fill => fill.accepted), fills.sum(fill => fill.rejected))
  })
}

// The dates are settled once, since a sound truck could make a late postponement needless.
test "each promise bears its share of a receipt's rejected units, and good units stay put" (
  drawn: List<Owed>,
  trucks: List<Truck>,
  cuts: List<Cut>,
  last: Truck,
) {
  truck = Truck { ..last, order: :a, line: :first }
  earlier = trucks_of_one_item(trucks).filter(one => one.day < truck.day)
  found = review(records_of(promises_of_one_item(drawn), earlier + [truck], cuts), terms_with(1))
  owed = found.traced.deliveries.map(delivery => delivery.commitment)
  bad = truck.bad()
  good = truck.quantity - bad
  parts = parts_of(truck, owed, earlier)
  if_sound = parts_of(Truck { ..truck, defects: 0 }, owed, earlier).map(part => part.0)
  total = if_sound.sum()
  expect parts.sum(part => part.1) == if total == 0 { 0 } else { bad }

  // A wholly rejected truck also reaches the cancelled units that a sound one would pass.
  is_waiting = owed.any(
    one => day(truck.day) <= one.due.on_time_by and one.charges.through(one.due.on_time_by) > 0
  )
  if good == 0 and is_waiting { return }
  for at, (_, rejected) in parts {
    expect total == 0 or (rejected * total - bad * if_sound[at]).abs() < total
  }

  if good > 0 {
    without_bad = parts_of(Truck { ..truck, quantity: good, defects: 0 }, owed, earlier)
    expect parts.map(part => part.0) == without_bad.map(part => part.0)
  }
}

// The records as they'd be if the excused units had never been ordered.
fn never_ordered(owed: [Owed], trucks: [Truck], cuts: [Cut]) -> Records {
  var loaded = records_of(owed, trucks, cuts)
  for row in replace(edit loaded.cancellations, []) {
    if row.cause is :supplier or row.date > day(deadline_of(owed[row.installment])) {
      loaded.cancellations.push(row)
      continue
    }

    line = loaded.lines.find_where(one => one.order == row.order and one.line == row.line)
      else panic("the row has a line")
    if loaded.lines[line].quantity > row.quantity {
      loaded.lines[line].quantity -= row.quantity
    } else {
      _ = loaded.lines.remove(line)
    }

    at = loaded.promises.find_where(one => one.installment == row.installment)
      else panic("the row has a promise")
    if loaded.promises[at].quantity > row.quantity {
      loaded.promises[at].quantity -= row.quantity
    } else {
      _ = loaded.promises.remove(at)
      loaded.changes.retain(change => change.installment != row.installment)
    }
  }

  loaded
}

test "excused units leave every score as if they had never been ordered" (
  drawn: List<Owed>,
  trucks: List<Truck>,
  cuts: List<Cut>,
) {
  for (owed, came) in [(drawn, trucks), (promises_of_one_item(drawn), trucks_of_one_item(trucks))] {
    found = review(records_of(owed, came, cuts), terms_with(2))
    smaller = never_ordered(owed, came, cuts)
    expected = review(smaller, terms_with(2))
    expect found.traced.deliveries == expected.traced.deliveries
    expect found.scorecards.filter(
      card => smaller.lines.any(line => line.supplier == card.supplier)
    ) == expected.scorecards
  }
}

// The rows of the printed trace for the receipts that had come by `last`.
fn trace_through(last: Date, found: Review) -> List<Text> {
  rows = report.trace_table(found.traced).lines().map(row => Text(row))
  rows[1..].filter(row => row.split(',').list()[1] <= "{last}")
}

fn measured_against(found: Review) -> List<(Promise, Due)> {
  found.traced.deliveries.map(one => (one.commitment.promise, one.commitment.due))
}

fn check_charged_rows(owed: [Owed], trucks: [Truck], cuts: [Cut]) {
  loaded = records_of(owed, trucks, cuts)
  found = review(loaded, terms_with(1))
  for at, row in loaded.cancellations {
    due = day(deadline_of(owed[row.installment]))
    if row.cause is :buyer and row.date <= due { continue }
    var others = copy loaded
    _ = others.cancellations.remove(at)
    without = review(others, terms_with(1))
    last = if row.date > due { row.date } else { due }
    expect measured_against(found) == measured_against(without)
    if row.date > due or trucks.all(truck => truck.bad() == truck.quantity) {
      expect trace_through(last, found) == trace_through(last, without)
    }
  }
}

test "a charged row shrinks nothing that's due, and a late one moves no receipt that had come" (
  drawn: List<Owed>,
  trucks: List<Truck>,
  cuts: List<Cut>,
) {
  check_charged_rows(promises_of_one_item(drawn), trucks_of_one_item(trucks), cuts)
}

test "no charged row moves a wholly rejected receipt that had come" (
  drawn: List<Owed>,
  trucks: List<Truck>,
  cuts: List<Cut>,
) {
  rejected = trucks_of_one_item(trucks).map(truck => Truck { ..truck, defects: truck.quantity })
  check_charged_rows(promises_of_one_item(drawn), rejected, cuts)
}

fn punctual_by_due_date(owed: [Owed], trucks: [Truck]) -> Map<Date, Int> {
  var punctual = Map<Date, Int>()
  for delivery in review(records_of(owed, trucks), terms_with(1)).traced.deliveries {
    punctual.get_or_insert(delivery.commitment.due.on_time_by, 0) += delivery.on_time()
  }

  punctual
}

// Promises that are due on the same day are counted together, since either may have been meant.
test "postponements after the due date cost no punctual unit" (
  drawn: List<Owed>,
  trucks: List<Truck>,
) {
  owed = promises_of_one_item(drawn)
  came = trucks_of_one_item(trucks)
  in_time = owed.map(one => Owed {
    ..one,
    moves: one.moves.filter(move => move.on_day <= deadline_of(one)),
  })

  punctual = punctual_by_due_date(owed, came)
  for date, units in punctual_by_due_date(in_time, came) {
    expect punctual.get(date) is some(kept) and kept >= units
  }
}

// Adds orders to `loaded` that came whole, sound and on their day.
fn with_perfect_deliveries(loaded: Records, supplier: Str, count: Int) -> Records {
  var longer = copy loaded
  for number in 0..count {
    order = "perfect {number}"
    longer.lines.push(ordered(3, order, supplier: supplier))
    longer.promises.push(promised(3, last_day, order))
    longer.receipts.push(received(order, 3, last_day, order))
  }

  longer
}

fn check_ways_up(loaded: Records, terms: Terms) {
  for card in review(loaded, terms).scorecards {
    :perfect_deliveries(needed) = card.next_step else continue
    for count in [needed - 1, needed] {
      cards = review(with_perfect_deliveries(loaded, card.supplier, count), terms).scorecards
      later = cards.first_where(other => other.supplier == card.supplier)
        else panic("it still has orders")
      has_moved_up = later.rating != card.rating and later.rating is :approved | :preferred
      expect has_moved_up == (count == needed)
    }
  }
}

test "making the quoted perfect deliveries moves a supplier up, and one fewer doesn't" (
  owed: List<Owed>,
  trucks: List<Truck>,
  minimum: Minimum,
  floor: Floor,
) {
  check_ways_up(records_of(owed, trucks), terms_with(minimum))
  check_ways_up(records_of(owed, with_own_trucks(owed, trucks)), terms_with(minimum, floor))
}

// The units that the printed summary says its first supplier still owes.
fn printed_as_owed(found: Review, period: Period) -> Int {
  row = report.scorecards(found, period, 0).lines()[3].words().list()
  if row.last() != "owed)" { return 0 }
  row[row.size - 4].trim_prefix("(").replace(",", "").to_int() else panic("it's a count")
}

// The manager reads the row out to the supplier, which then ships just that, on the same order.
test "the units that a row says are owed, and then the trucks that it quotes, move a supplier up" (
  drawn: List<Owed>,
  trucks: List<Truck>,
  cuts: List<Cut>,
  minimum: Minimum,
) {
  terms = Terms { ..terms_with(minimum), period: Period { first: day(1), last: day(11) } }
  var loaded = records_of(promises_of_one_item(drawn), trucks_of_one_item(trucks), cuts)
  before = review(loaded, terms)
  [card] = before.scorecards else return
  :perfect_deliveries(needed) = card.next_step else return

  owed = printed_as_owed(before, terms.period)
  if owed > 0 { loaded.receipts.push(received("owed", owed, 10, "a")) }
  loaded.lines.push(ordered(3 * needed, "a", 4, card.supplier))
  for number in 0..needed {
    loaded.promises.push(promised(3, 11, "a", 4, number))
    loaded.receipts.push(received("perfect {number}", 3, 11, "a"))
  }

  // A promise is open from the start. If the new ones change where an old receipt went, they're no
  // longer just perfect deliveries on top of the old ones.
  after = review(loaded, terms)
  if trace_through(day(9), after) != trace_through(day(9), before) { return }
  expect after.scorecards[0].rating.rank > card.rating.rank
  if owed > 0 { expect after.traced.unapplied == before.traced.unapplied }
}

test "a supplier that ships each promise on its due date loses no points" (owed: List<Owed>) {
  trucks = owed.map(one => Truck {
    order: one.order,
    line: one.line,
    quantity: one.quantity,
    defects: 0,
    day: deadline_of(one),
  })

  for card in review(records_of(owed, trucks), terms_with(1)).scorecards {
    expect card.tally.points == card.tally.deliveries * 1_000_000
  }
}

// Each truck brings what's left of its promise, on its due date or on an earlier day that's drawn.
test "what's cancelled by its due date, for any cause, makes no other truck late" (
  drawn: List<Owed>,
  drawn_cuts: List<Cut>,
  days: List<Day>,
) {
  owed = promises_of_one_item(drawn)
  if owed.is_empty() { return }
  cuts = drawn_cuts.map(cut => Cut {
    ..cut,
    day: min(cut.day, deadline_of(owed[Int(cut.promise) % owed.size])),
  })

  shipped = List.filled_by(
    owed.size,
    at => owed[at].quantity - cuts_of(owed, at, cuts).sum(cut => cut.quantity),
  )
  var trucks = List<Truck>()
  for at, quantity in shipped {
    due = deadline_of(owed[at])
    came = min(days.get(at) else due, due)
    if quantity > 0 {
      trucks.push(Truck { order: :a, line: :first, quantity, defects: 0, day: came })
    }
  }

  for delivery in review(records_of(owed, trucks, cuts), terms_with(1)).traced.deliveries {
    expect delivery.on_time() == shipped[delivery.commitment.promise.installment]
    expect delivery.missing() == delivery.charged()
  }
}

test "the printed trace shows every unit that was received" (
  owed: List<Owed>,
  trucks: List<Truck>,
  cuts: List<Cut>,
) {
  loaded = records_of(owed, trucks, cuts)
  printed = report.trace_table(review(loaded, terms_with(1)).traced)
  var shown = Map<Text, Int>()
  for row in printed.lines()[1..] {
    cells = row.split(',').list()
    for cell in cells[7..] {
      shown.get_or_insert(cells[0], 0) += cell.to_int()
        else panic("the last three cells are counts")
    }
  }

  expect shown == Map.of(loaded.receipts, one => (Text(one.receipt), Int(one.quantity)))
}
