// When a device passes allowance on. Any choice here is safe, since the purse keeps the accounts.
// These rules only see to it that the allowance gets used.
import ./peer { Neighbor }
import ./purse { Purse }

pub data Gift { to: Size, bytes: Size }

pub type Outlook =
  | busy     // It has more to fetch.
  | idle     // It has no more to fetch, or no time to.
  | leaving  // It's about to sleep for the rest of the day.

// A gift that hasn't been collected yet counts as the neighbor's.
fn is_penniless(neighbor: Neighbor, purse: Purse) -> Bool {
  statement = neighbor.report.statement
  statement.day == purse.day
    and statement.balance == 0
    and statement.received[purse.me] == purse.given[neighbor.number]
}

// `committed` is what the device needs to finish the piece that it's fetching.
pub fn choose_gift(
  purse: Purse,
  committed: Size,
  outlook: Outlook,
  neighbors: [Neighbor],
) -> Gift? {
  spare = purse.balance - committed
  hungry = neighbors.filter(neighbor => neighbor.report.is_hungry)
  (takers, bytes) = match outlook {
    :busy => (hungry.filter(neighbor => is_penniless(neighbor, purse)), spare / 2)
    :idle => (hungry, spare)
    :leaving => (if hungry.is_empty() { copy neighbors } else { hungry }, spare)
  }

  taker = try takers.max_by(neighbor => neighbor.time_left)
  if bytes > 0 { Gift { to: taker.number, bytes } } else { none }
}
