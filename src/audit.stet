// Why the purses together can't spend more than the allowance. Only proofs use this module.
//
// Each purse spends at most its share, plus what it received, less what it gave. Nobody has
// received more from a device than that device gave, so the gifts cancel out and the shares remain.
import ./message { Message }
import ./purse { Purse }
import ./shares { WeekOfShares, share_on }

// A purse that hasn't been turned to `day` yet has done nothing on it.
pub spec fn spent_on(purse: Purse, day: Int) -> Int {
  if purse.day == day { purse.spent } else { 0 }
}

pub spec fn given_on(purse: Purse, day: Int, to: Int) -> Int {
  if purse.day == day { purse.given.get(to) else 0 } else { 0 }
}

pub spec fn received_on(purse: Purse, day: Int, from: Int) -> Int {
  if purse.day == day { purse.received.get(from) else 0 } else { 0 }
}

// The purse is the same device's, and has taken back nothing that it spent or gave today.
pub spec fn follows(before: Purse, after: Purse, today: Int) -> Bool {
  after.me == before.me
    and after.shares == before.shares
    and after.given.size == before.given.size
    and if before.day <= today {
      after.day <= today
        and spent_on(after, today) >= spent_on(before, today)
        and every to: Int { given_on(after, today, to) >= given_on(before, today, to) }
    }
}

// It follows, and has received nothing more.
pub spec fn follows_alone(before: Purse, after: Purse, today: Int) -> Bool {
  follows(before, after, today) and every from: Int {
    received_on(after, today, from) <= received_on(before, today, from)
  }
}

// The message promises no gift that its sender's purse hasn't paid for.
pub spec fn is_honest(message: Message, purse: Purse, today: Int) -> Bool {
  :report(report) = message.body else return true
  report.statement.day <= today
    and if report.statement.day == today {
      every to, total in report.statement.given { total <= given_on(purse, today, to) }
    }
}

pub spec fn is_issued(purse: Purse, number: Int, shares: [WeekOfShares]) -> Bool {
  purse.me == number and purse.given.size == shares.size and shares.get(number) == purse.shares
}

pub proof fn within_shares(purses: [Purse], today: Int, shares: [WeekOfShares]) {
  require purses.size == shares.size
  require every number, purse in purses { is_issued(purse, number, shares) }
  require every to, taker in purses {
    every from, giver in purses {
      received_on(taker, today, from) <= given_on(giver, today, to)
    }
  }

  claim purses.sum(purse => spent_on(purse, today)) <= shares.sum(week => share_on(week, today))

  count = purses.size
  numbers = range_list(0, count)
  prove every number in numbers {
    spent_on(purses[number], today) + gifts_from(purses, today, number)
      <= share_at(shares, today, number) + gifts_to(purses, today, number)
  } by {
    one_purse(purses, today, number)
  }

  // The gifts come to the same total, whether they're added up by giver or by taker.
  sum_by_rows_or_columns(
    numbers,
    numbers,
    (from, to) => gift(purses, today, from, to),
    from => gifts_from(purses, today, from),
    to => gifts_to(purses, today, to),
  )

  list_total(shares, week => share_on(week, today), n => share_at(shares, today, n))
  add_up(
    count,
    n => spent_by(purses, today, n),
    n => gifts_from(purses, today, n),
    n => share_at(shares, today, n),
    n => gifts_to(purses, today, n),
  )
  list_total(purses, purse => spent_on(purse, today), n => spent_by(purses, today, n))
}

spec fn share_at(shares: [WeekOfShares], today: Int, number: Int) -> Int {
  if shares.get(number) is some(week) { share_on(week, today) } else { 0 }
}

spec fn spent_by(purses: [Purse], today: Int, number: Int) -> Int {
  if purses.get(number) is some(purse) { spent_on(purse, today) } else { 0 }
}

spec fn gift(purses: [Purse], today: Int, from: Int, to: Int) -> Int {
  if purses.get(from) is some(giver) { given_on(giver, today, to) } else { 0 }
}

spec fn gifts_from(purses: [Purse], today: Int, from: Int) -> Int {
  range_list(0, purses.size).sum(to => gift(purses, today, from, to))
}

spec fn gifts_to(purses: [Purse], today: Int, to: Int) -> Int {
  range_list(0, purses.size).sum(from => gift(purses, today, from, to))
}

// One purse's own accounts, with what it received replaced by what the others gave it.
proof fn one_purse(purses: [Purse], today: Int, number: Int) {
  require 0 <= number < purses.size and purses[number].given.size == purses.size
  require every from, giver in purses {
    received_on(purses[number], today, from) <= given_on(giver, today, number)
  }

  claim spent_on(purses[number], today) + gifts_from(purses, today, number)
    <= share_on(purses[number].shares, today) + gifts_to(purses, today, number)
}

// A sum over a list's positions is the sum over its items.
proof fn list_total<T: Exact>(items: [T], value: fn(T) -> Int, value_at: fn(Int) -> Int) {
  require every at, item in items { value_at(at) == value(item) }
  claim range_list(0, items.size).sum(value_at) == items.sum(value)

  if items.size > 0 { list_total(items[..items.size - 1], value, value_at) }
}

proof fn add_up(
  count: Int,
  a: fn(Int) -> Int,
  b: fn(Int) -> Int,
  c: fn(Int) -> Int,
  d: fn(Int) -> Int,
) {
  require count >= 0, every n in 0..count { a(n) + b(n) <= c(n) + d(n) }
  claim range_list(0, count).sum(a) + range_list(0, count).sum(b)
    <= range_list(0, count).sum(c) + range_list(0, count).sum(d)

  if count > 0 { add_up(count - 1, a, b, c, d) }
}
