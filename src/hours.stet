// The household's clock, and the hours in which a device may work.
import ./weekdays { Weekday, day_text }

pub const minute = 60
pub const hour = 60 * minute
pub const day = 24 * hour
pub const week = 7 * day

// Seconds since the midnight that begins day 1.
pub type Time = Size

pub type TimeOfDay = Int where 0 <= it < day

// Begins at `from` and ends just before `until`. If `until` is earlier, it runs past midnight.
pub data Window { from: TimeOfDay, until: TimeOfDay } where from != until

pub type StayLength = Int where 1 <= it <= day

// A window, or a whole day, that comes once a week. It belongs to the day on which it begins.
pub data Stay { weekday: Weekday, from: TimeOfDay, length: StayLength }

// Hours are weekly if the plan gives day 1's weekday. Windows and stays may touch or overlap.
pub type Hours = always | daily(List<Window>) | weekly(start: Weekday, stays: List<Stay>)

fn Window.covers(self, time: TimeOfDay) -> Bool {
  if @from < @until { @from <= time < @until } else { time >= @from or time < @until }
}

pub fn Window.on(self, weekday: Weekday) -> Stay {
  Stay { weekday, from: @from, length: (@until - @from).floor_mod(day) }
}

pub fn whole_day(weekday: Weekday) -> Stay { Stay { weekday, from: 0, length: day } }

// When it first begins in a run.
fn Stay.begins(self, start: Weekday) -> Time { start.days_until(@weekday) * day + @from }

// Seconds since it last began, which may have been in the week before the run.
fn Stay.age(self, start: Weekday, now: Time) -> Int { (now - @begins(start)).floor_mod(week) }

// The same hours, written out for each day of the week.
pub fn Hours.stays(self) -> List<Stay> {
  match self {
    :always => Weekday.all.map(weekday => whole_day(weekday))
    :daily(windows) => Weekday.all.flat_map(weekday => windows.map(window => window.on(weekday)))
    :weekly(_, stays) => stays
  }
}

// The hours repeat after this many seconds.
fn Hours.period(self) -> Int {
  if self is :weekly(_, _) { week } else { day }
}

pub fn Hours.is_awake(self, now: Time) -> Bool {
  claim result == permits(self, now)

  match self {
    :always => true
    :daily(windows) => windows.any(window => window.covers(now % day))
    :weekly(start, stays) => stays.any(stay => stay.age(start, now) < stay.length)
  }
}

// Whether the parent allows work at this time.
pub spec fn permits(hours: Hours, now: Int) -> Bool {
  match hours {
    :always => true
    // Less of a window has gone by than its length.
    :daily(windows) => any window in windows {
      (now % day - window.from).floor_mod(day) < (window.until - window.from).floor_mod(day)
    }
    // It's in one of today's stays, or in what's left of one of yesterday's.
    :weekly(start, stays) => any stay in stays {
      today = (Int(start) + now / day) % 7
      (Int(stay.weekday) == today and stay.from <= now % day < stay.from + stay.length)
        or ((Int(stay.weekday) + 1) % 7 == today and day + now % day < stay.from + stay.length)
    }
  }
}

// Seconds until the end of a window that the device is in. Another may go on from there.
fn Hours.rest_of_window(self, now: Time) -> Int? {
  claim (result is none) == not permits(self, now)
  claim if result is some(rest) {
    0 < rest <= day and every seconds in 0..rest { permits(self, now + seconds) }
  }

  match self {
    :always => day
    :daily(windows) => {
      window = try windows.first_where(window => window.covers(now % day))
      (window.until - now).floor_mod(day)
    }
    :weekly(start, stays) => {
      stay = try stays.first_where(stay => stay.age(start, now) < stay.length)
      stay.length - stay.age(start, now)
    }
  }
}

// Seconds until bedtime. It's 0 while asleep, and a whole period for a device that never sleeps.
pub fn Hours.time_left(self, now: Time) -> Int {
  claim 0 <= result <= @period()
  claim every seconds in 0..result { permits(self, now + seconds) }
  claim result == @period() or not permits(self, now + result)

  var left = 0
  while left < @period() { left += @rest_of_window(now + left) else return left }
  @period()
}

// Seconds until the device is awake. It's 0 if it's awake now, and a whole period if it never is.
pub fn Hours.time_to_wake(self, now: Time) -> Int {
  claim result >= 0 and every seconds in 0..result { not permits(self, now + seconds) }

  if @is_awake(now) { return 0 }
  @waking_times().map(time => (time - now).floor_mod(@period())).min() else @period()
}

// Whether the device has some hours between the midnights of the day that follows `days_gone`.
pub fn Hours.is_awake_on(self, days_gone: Size) -> Bool { @time_to_wake(days_gone * day) < day }

// How many seconds of that day are in the hours. Windows that overlap count once.
pub fn Hours.time_awake_on(self, days_gone: Size) -> Size {
  claim result == time_permitted(self, days_gone * day, day)

  midnight = days_gone * day
  var counted = 0, awake = 0
  while counted < day {
    rest = @rest_of_window(midnight + counted)
    stretch = min(rest else @time_to_wake(midnight + counted), day - counted)
    proof count_stretch(self, midnight, counted, stretch, rest is not none)
    if rest is not none { awake += stretch }
    counted += stretch
  }

  awake
}

// How many of the `length` seconds that begin at `from` are in the hours.
pub spec fn time_permitted(hours: Hours, from: Int, length: Int) -> Int {
  claim result >= 0

  if length <= 0 { return 0 }
  time_permitted(hours, from, length - 1) + if permits(hours, from + length - 1) { 1 } else { 0 }
}

proof fn count_stretch(hours: Hours, from: Int, counted: Int, stretch: Int, is_awake: Bool) {
  require counted >= 0 and stretch >= 0
  require every seconds in 0..stretch { permits(hours, from + counted + seconds) == is_awake }
  claim time_permitted(hours, from, counted + stretch)
    == time_permitted(hours, from, counted) + if is_awake { stretch } else { 0 }

  if stretch > 0 { count_stretch(hours, from, counted, stretch - 1, is_awake) }
}

// Part of a day has no more than a longer part of the same weekday in the first week.
pub proof fn at_most_first_week(hours: Hours, today: Int, part: Int, longer: Int) {
  require today >= 0 and 0 <= part <= longer <= day
  claim time_permitted(hours, today * day, part) <= time_permitted(hours, today % 7 * day, longer)

  if longer > 0 {
    at_most_first_week(hours, today, min(part, longer - 1), longer - 1)
  }
}

// Both devices are awake from `begins`, and one goes to bed `length` seconds later.
data Meeting { begins: Time, length: Int }

// There's one wherever either's window begins while the other is awake, so they may overlap.
fn Hours.meetings(self, other: Hours) -> List<Meeting> {
  require @period() == other.period()

  (@waking_times() + other.waking_times())
    .map(begins => Meeting { begins, length: min(@time_left(begins), other.time_left(begins)) })
    .filter(meeting => meeting.length > 0)
}

// The longest stretch for which both are awake, in seconds. It's at most a period.
pub fn Hours.time_together(self, other: Hours) -> Int {
  @meetings(other).map(meeting => meeting.length).max() else 0
}

// How many seconds both are awake for in all, from `from` until `until`.
pub fn Hours.time_shared(self, other: Hours, from: Time, until: Time) -> Int {
  var at = from, total = 0
  while at < until {
    together = min(min(@time_left(at), other.time_left(at)), until - at)
    total += together
    at += if together > 0 { together } else { max(@time_to_wake(at), other.time_to_wake(at)) }
  }

  total
}

// How many seconds it's awake for in all, from `from` until `until`. That's the time that it shares
// with a device that never sleeps.
pub fn Hours.time_awake(self, from: Time, until: Time) -> Int { @time_shared(:always, from, until) }

// The longest gap between the times when both are awake. It's 0 if they never are, or always are.
pub fn Hours.time_apart(self, other: Hours) -> Int {
  meetings = @meetings(other)
  gaps = meetings.filter_map(meeting => {
    ends = meeting.begins + meeting.length
    meetings.map(next => (next.begins - ends).floor_mod(@period())).min()
  })

  gaps.max() else 0
}

// The longest stretch for which it's awake and the other isn't. It's at most a period.
pub fn Hours.time_without(self, other: Hours) -> Int {
  require @period() == other.period()

  other_ends = other.waking_times().map(begins => Time(begins + other.time_left(begins)))
  stretches = (@waking_times() + other_ends).map(
    begins => min(@time_left(begins), other.time_to_wake(begins))
  )
  stretches.max() else 0
}

fn Hours.waking_times(self) -> List<Time> {
  match self {
    :always => [0]
    :daily(windows) => windows.map(window => Time(window.from))
    :weekly(start, stays) => stays.map(stay => stay.begins(start))
  }
}

// Reads a time such as "7:30" or "19:05".
pub fn parse_time_of_day(text: Str) -> TimeOfDay? {
  (hour_digits, some(minute_digits)) = text.cut(':') else return none
  if hour_digits.size > 2 or minute_digits.size != 2 { return none }
  hours = try hour_digits.parse_digits(10)
  minutes = try minute_digits.parse_digits(10)
  if hours >= 24 or minutes >= 60 { return none }
  hours * hour + minutes * minute
}

// Reads a window such as "16:00-19:30". It may end at "24:00".
pub fn parse_window(text: Str) -> Window? {
  (start, some(end)) = text.cut('-') else return none
  from = try parse_time_of_day(start)
  until = if end == "24:00" { 0 } else { try parse_time_of_day(end) }
  if from == until { none } else { Window { from, until } }
}

// Whether the text is "0:00-24:00". A Window can't stand for that, since it ends where it begins.
pub fn is_all_day(text: Str) -> Bool {
  (start, end) = text.cut('-')
  parse_time_of_day(start) == 0 and end == "24:00"
}

// As in "day 2 17:05", or "day 2 Sat 17:05".
pub fn time_text(time: Time, start: Weekday?) -> Text {
  clock = "{(time % day / hour).zero_pad(2)}:{(time % hour / minute).zero_pad(2)}"
  "day {day_text(time / day, start)} {clock}"
}
