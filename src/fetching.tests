import ./hours { Hours, Stay, Window, day, hour, minute, week }
import ./message { Report }

test "each device starts with different pieces, and finishes one file before the next" {
  catalog = Catalog([6, 2], [1, 1])
  expect preferred_order(catalog, 0, 3, Set.of([1]), 1) == [0, 3, 4, 1, 5, 2, 6, 7]
  expect preferred_order(catalog, 1, 3, Set(), 1) == [1, 4, 5, 2, 3, 0, 7, 6]
}

// The first file's pieces are 9, 9 and 2 bytes. The second file is the device's own.
fn order_beside_large_file(own_piece: FileSize, safe_size: Int) -> List<Size> {
  preferred_order(Catalog([20, own_piece], [9, own_piece]), 0, 1, Set.of([1]), safe_size)
}

test order_beside_large_file {
  5, 8 => [2, 3, 0, 1]
  5, 9 => [0, 1, 2, 3]
  9, 8 => [0, 1, 2, 3]
}

fn fetcher(number: Size, mine: Fetching) -> Neighbor {
  report = Report { sent_at: 0, holds: [false, false], fetching: mine }
  Neighbor { number, time_left: hour, report: Frozen.of(report) }
}

test "of two devices fetching one piece, exactly one gives way" (a: u8, b: u8) {
  (first, second) = (Fetching { piece: 0, bytes: a }, Fetching { piece: 0, bytes: b })
  expect gives_way(0, first, fetcher(1, second)) == (a < b)
  expect gives_way(1, second, fetcher(0, first)) == (a >= b)
  expect not gives_way(1, Fetching { piece: 1, bytes: a }, fetcher(0, second))
}

test "a device stops fetching a piece that a neighbor has" {
  report = Frozen.of(Report { sent_at: 0, holds: [true] })
  expect gives_way(
    0,
    Fetching { piece: 0, bytes: 99 },
    Neighbor { number: 1, time_left: hour, report },
  )
}

// The peer has piece 0, is allowed on from 16:00 to 18:00, and was last heard at 17:00 on day 1.
fn choice(wanted: [Size], now: Time, time_left: Int, wifi: Speed = 1000) -> Size? {
  var holder =
    Peer(1, Hours.daily([Window { from: 16 * hour, until: 18 * hour }]), true, day, [true, true])
  _ = holder.update(17 * hour, Frozen.of(Report { sent_at: 17 * hour, holds: [true, false] }))
  choose_fetch(wanted, Shelf(Catalog([2000], [1000]), [0], 2000), [holder], wifi, now, time_left)
}

test "a piece that nobody has comes before any repeat" {
  expect choice([0, 1], 19 * hour, hour) == 1
}

test "a holder that falls silent is given a quarter of an hour" {
  expect choice([0], 17 * hour + 14 * minute, hour) is none
  expect choice([0], 17 * hour + 15 * minute, hour) == 0
}

test "a sleeping holder is waited for only if there will be time to copy from it" {
  next_day = 24 * hour + 15 * hour
  expect choice([0], next_day, 2 * hour) is none
  expect choice([0], next_day, hour) == 0
  expect choice([0], next_day, hour + minute, wifi: 1) == 0
}

test "a holder that misses its hours isn't waited for any more" {
  expect choice([0], 24 * hour + 16 * hour + 14 * minute, hour) is none
  expect choice([0], 24 * hour + 16 * hour + 15 * minute, hour) == 0
  expect choice([0], 48 * hour + 15 * hour, 2 * hour) == 0
}

// The peer has piece 0, is allowed on from 16:00 to 18:00 on Saturdays, and was last heard at 17:00
// on day 1.
fn weekly_choice(now: Time, time_left: Int = week) -> Size? {
  hours = Hours.weekly(:sat, [Stay { weekday: :sat, from: 16 * hour, length: 2 * hour }])
  var holder = Peer(1, hours, true, week, [true])
  _ = holder.update(17 * hour, Frozen.of(Report { sent_at: 17 * hour, holds: [true] }))
  choose_fetch([0], Shelf(Catalog([1000], [1000]), [0], 1000), [holder], 1000, now, time_left)
}

test "a weekly holder is waited for only in the 24 hours before it's due, and unless it's missing" {
  due = week + 16 * hour
  expect weekly_choice(each(19 * hour, due - day - 1)) == 0
  expect weekly_choice(each(due - day, due - 1)) is none
  expect weekly_choice(due - hour, time_left: hour) == 0
  expect weekly_choice(due + week - hour) == 0
}

test "a piece that a peer was fetching is waited for until its bedtime, and then comes last" {
  hours = Hours.daily([Window { from: 16 * hour, until: 18 * hour }])
  (bedtime, mine) = (18 * hour, Fetching { piece: 0, bytes: 999 })
  var ben = Peer(1, hours, true, day, [true, true])
  report = Report { sent_at: bedtime - minute, holds: [false, false], fetching: mine }
  _ = ben.update(bedtime - minute, Frozen.of(report))
  shelf = Shelf(Catalog([2000], [1000]), [0], 2000)
  expect choose_fetch([0], shelf, [ben], 1000, bedtime - 10, day) is none

  now = each(bedtime, day + 16 * hour)
  expect choose_fetch([0], shelf, [ben], 1000, now, day) == 0
  expect choose_fetch([0, 1], shelf, [ben], 1000, now, day) == 1
}
