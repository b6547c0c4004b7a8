// One device's part of the daily allowance.
//
// A device starts each day with that day's share, pays for every byte from its own purse, and may
// give some of its balance to another. Gifts are sent as running totals for the day, so a statement
// that's lost, repeated or late can't create any.
import ./shares { WeekOfShares }

// The same allowance may be given many times in a day, so this can outgrow a Size.
pub type Total = Int where it >= 0

// `given` and `received` have the day's total for each other device.
pub data Statement {
  day: Size = 0,
  balance: Size = 0,
  given: List<Total> = [],
  received: List<Total> = [],
}

pub type Purse {
  pub readonly me: Size,
  pub readonly shares: WeekOfShares,
  pub readonly day: Size,
  pub readonly balance: Size,
  pub readonly spent: Size,
  pub readonly given: List<Total>,
  pub readonly received: List<Total>,
}
  claim @given.size == @received.size
  claim @balance + @spent + @given.sum() == @shares[@day % 7] + @received.sum()

pub fn Purse.new(me: Size, shares: [WeekOfShares]) -> Purse {
  full_purse(me, shares.size, shares[me], 0)
}

fn full_purse(me: Size, device_count: Size, shares: WeekOfShares, day: Size) -> Purse {
  zeros = List.filled(device_count, Total(0))
  Purse { me, shares, day, balance: shares[day % 7], spent: 0, given: zeros, received: zeros }
}

// Nothing carries over from one day to the next.
pub fn Purse.turn_to(edit self, day: Size) {
  if day > @day { self = full_purse(@me, @given.size, @shares, day) }
}

pub fn Purse.spend(edit self, bytes: Size) {
  require bytes <= @balance

  @balance -= bytes
  @spent += bytes
}

pub fn Purse.give(edit self, to: Size, bytes: Size) {
  require bytes <= @balance

  @balance -= bytes
  @given[to] += bytes
}

pub fn Purse.statement(self) -> Statement {
  Statement { day: @day, balance: @balance, given: @given, received: @received }
}

// Collects whatever the sender has given to this device today that it hasn't collected yet.
pub fn Purse.collect(edit self, sender: Size, statement: Statement) {
  total = statement.given[@me]
  if statement.day != @day or total <= @received[sender] { return }
  @balance += total - @received[sender]
  @received[sender] = total
}
