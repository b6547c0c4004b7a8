// When a device passes allowance on. Any choice here is safe, since the purse keeps the accounts.
// These rules only see to it that the allowance gets used.
import ./peer { Neighbor }
import ./purse { Purse }

pub data Gift { to: Size, bytes: Size }

// The rest of the day, as a device sees it that's about to sleep and will be back before midnight.
pub data Later {
  // Seconds until it's back.
  back_in: Int,
  // The bytes that it will still have to fetch, and the most that it will have time for.
  wanted: Int,
  capacity: Int,
  // The most that all the others have time to fetch today.
  others_capacity: i128,
}

pub type Outlook =
  | busy            // It has more to fetch.
  | idle            // It has no more to fetch.
  | pausing(Later)  // It's about to sleep for part of the day.
  | leaving         // It's about to sleep for the rest of the day.

// A gift that hasn't been collected yet counts as the neighbor's.
fn is_penniless(neighbor: Neighbor, purse: Purse) -> Bool {
  statement = neighbor.report.statement
  statement.day == purse.day
    and statement.balance == 0
    and statement.received[purse.me] == purse.given[neighbor.number]
}

// A taker that's still on when the device is back can return what's left. One that isn't, can't.
fn Later.to_keep(self, taker: Neighbor, today: Size) -> Int {
  if taker.time_left > @back_in { return 0 }

  // If more would be no use to anyone, the device keeps enough for any repeats as well.
  statement = taker.report.statement
  has_plenty = statement.day == today and statement.balance >= @others_capacity
  if has_plenty { @capacity } else { min(@wanted, @capacity) }
}

// `committed` is what the device needs to finish the piece that it's fetching.
pub fn choose_gift(
  purse: Purse,
  committed: Size,
  outlook: Outlook,
  neighbors: [Neighbor],
) -> Gift? {
  spare = purse.balance - committed
  hungry = neighbors.filter(neighbor => neighbor.report.is_hungry)
  (takers, offered) = match outlook {
    :busy => (hungry.filter(neighbor => is_penniless(neighbor, purse)), spare / 2)
    :idle | :pausing(_) => (hungry, spare)
    :leaving => (if hungry.is_empty() { copy neighbors } else { hungry }, spare)
  }

  taker = try takers.max_by(neighbor => neighbor.time_left)
  kept = if outlook is :pausing(later) { later.to_keep(taker, purse.day) } else { 0 }
  bytes = offered - kept
  if bytes > 0 { Gift { to: taker.number, bytes } } else { none }
}
