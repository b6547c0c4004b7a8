import ./helpers { WholeHour }

fn daily(text: Str) -> Hours {
  :daily(text.words().map(word => parse_window(word) else panic("not a window")))
}

test "a device is awake from the first second of its window, and not at its bedtime" {
  hours = daily("16:00-19:00")
  expect not hours.is_awake(16 * hour - 1) and hours.is_awake(16 * hour)
  expect hours.is_awake(day + 19 * hour - 1) and not hours.is_awake(day + 19 * hour)
}

test "bedtime is where the last of the touching windows ends" {
  expect daily("22:00-24:00 0:00-1:00").time_left(23 * hour) == 2 * hour
  expect daily("22:00-2:00 7:00-8:00").time_left(23 * hour) == 3 * hour
  expect daily("0:00-12:00 11:00-24:00").time_left(hour) == day
  expect Hours.always.time_left(hour) == day
}

test "the time to bed and to wake agree with counting the hours" (
  spans: List<(WholeHour, WholeHour)>,
  start: WholeHour,
) {
  windows = spans
    .filter(((from, until)) => from != until)
    .map(((from, until)) => Window { from: from * hour, until: until * hour })
  hours = Hours.daily(windows)
  var awake = 0, asleep = 0
  while awake < 24 and hours.is_awake((start + awake) * hour) { awake += 1 }
  while asleep < 24 and not hours.is_awake((start + asleep) * hour) { asleep += 1 }

  expect hours.time_left(start * hour) == awake * hour
  expect hours.time_to_wake(start * hour) == asleep * hour
  expect hours.time_awake_on(start)
    == List.filled_by(24, at => at * hour).count(now => hours.is_awake(now)) * hour
}

test "the time together is the longest stretch for which both are awake" {
  expect daily("22:00-2:00").time_together(daily("1:00-3:00")) == hour
  expect daily("9:00-10:00").time_together(daily("8:00-12:00")) == hour
  expect daily("22:00-2:00").time_together(daily("2:00-22:00")) == 0
  expect daily("7:00-8:00 23:00-1:00").time_together(daily("20:00-9:00")) == 2 * hour
  expect Hours.always.time_together(daily("9:00-10:00")) == hour
  expect Hours.always.time_together(:always) == day
}

test "a laptop that's on all weekend sleeps sooner than a desktop that's always on" {
  laptop = Hours.weekly(:sat, [whole_day(:sat), whole_day(:sun)])
  expect laptop.time_left(hour) == 47 * hour
  expect Hours.weekly(:sat, Hours.always.stays()).time_left(hour) == week
}

// A stay of up to 24 whole hours, on each of up to seven days in a row.
data Visits { weekday: Weekday, more_days: Weekday, from: WholeHour, shorter_by: WholeHour }

fn weekly(start: Weekday, all_visits: [Visits]) -> Hours {
  stays = all_visits.flat_map(visits => List.filled_by(1 + Int(visits.more_days), days => Stay {
    weekday: visits.weekday.after(days),
    from: visits.from * hour,
    length: (24 - visits.shorter_by) * hour,
  }))

  :weekly(start, stays)
}

// Whether the device is on in each hour of the first three weeks.
fn timetable(start: Weekday, all_visits: [Visits]) -> List<Bool> {
  var from_monday = [false; 168]
  for visits in all_visits {
    for days in Int(visits.weekday)..=Int(visits.weekday) + Int(visits.more_days) {
      for at in 0..24 - visits.shorter_by {
        from_monday[(24 * days + visits.from + at) % 168] = true
      }
    }
  }

  List.filled_by(3 * 168, at => from_monday[(24 * Int(start) + at) % 168])
}

// For how many seconds the timetable stays as `is_on`, up to a week.
fn run_of(is_on: Bool, table: [Bool], at: Size) -> Int {
  (table[at..at + 168].find(not is_on) else 168) * hour
}

test "weekly hours agree with a timetable" (
  start: Weekday,
  ours: [Visits?; 3],
  theirs: [Visits?; 3],
) {
  (our_visits, their_visits) =
    (ours.filter_map(visits => visits), theirs.filter_map(visits => visits))
  (hours, other) = (weekly(start, our_visits), weekly(start, their_visits))
  (table, their_table) = (timetable(start, our_visits), timetable(start, their_visits))
  for at in 0..2 * 168 {
    expect hours.is_awake(at * hour) == table[at]
      and hours.is_awake((at + 1) * hour - 1) == table[at]
    expect hours.time_left(at * hour) == run_of(true, table, at)
    expect hours.time_to_wake(at * hour) == run_of(false, table, at)
  }

  for today in 0..14 {
    expect hours.time_awake_on(today) == table[24 * today..][..24].count(is_on => is_on) * hour
  }

  both = List.filled_by(table.size, at => table[at] and their_table[at])
  expect hours.time_together(other) == List.filled_by(168, at => run_of(true, both, at)).max()
  for at in 0..168 by 5 {
    expect hours.time_awake(at * hour, (at + 20) * hour)
      == table[at..at + 20].count(is_on => is_on) * hour
    expect hours.time_shared(other, at * hour, (at + 20) * hour)
      == both[at..at + 20].count(is_on => is_on) * hour
  }

  alone = List.filled_by(table.size, at => table[at] and not their_table[at])
  expect hours.time_without(other) == List.filled_by(168, at => run_of(true, alone, at)).max()
  gaps = List.filled_by(168, at => run_of(false, both, at))
  expect hours.time_apart(other) == if both.has(true) { gaps.max() } else { 0 }
}

test "a window needs two different, real times" {
  text = each("", "7:00", "7-8", "7:00-7:00", "7:0-8:00", "24:00-1:00", "7:60-9:00", "7:00-25:00")
  expect parse_window(text) is none
}

test time_text {
  0, none                        => "day 1 00:00"
  day + 17 * hour + 5 * 60, none => "day 2 17:05"
  day - 1, none                  => "day 1 23:59"
  day - 1, :sun                  => "day 1 Sun 23:59"
  day, :sun                      => "day 2 Mon 00:00"
  15 * day + 16 * hour, :fri     => "day 16 Sat 16:00"
}
