// The household's clock, and the hours in which a device may work.
import ./week { Weekday, day_text }

pub const minute = 60
pub const hour = 60 * minute
pub const day = 24 * hour

// Seconds since the midnight that begins day 1.
pub type Time = Size

pub type TimeOfDay = Int where 0 <= it < day

// Begins at `from` and ends just before `until`. If `until` is earlier, it runs past midnight.
pub data Window { from: TimeOfDay, until: TimeOfDay } where from != until

// The windows repeat every day. They may touch or overlap.
pub type Hours = always | daily(List<Window>)

fn Window.covers(self, time: TimeOfDay) -> Bool {
  if @from < @until { @from <= time < @until } else { time >= @from or time < @until }
}

pub fn Hours.is_awake(self, now: Time) -> Bool {
  claim result == permits(self, now)

  match self {
    :always => true
    :daily(windows) => windows.any(window => window.covers(now % day))
  }
}

// Whether the parent allows work at this time: less of a window has gone by than its length.
pub spec fn permits(hours: Hours, now: Int) -> Bool {
  :daily(windows) = hours else return true
  any window in windows {
    (now % day - window.from).floor_mod(day) < (window.until - window.from).floor_mod(day)
  }
}

// Seconds until bedtime. It's 0 while asleep, and a whole day for a device that never sleeps.
pub fn Hours.time_left(self, now: Time) -> Int {
  claim 0 <= result <= day
  claim every seconds in 0..result { permits(self, now + seconds) }
  claim result == day or not permits(self, now + result)

  if not @is_awake(now) { return 0 }
  :daily(windows) = self else return day
  bedtimes = windows.map(window => window.until).filter(until => not @is_awake(until))
  time_left = bedtimes.map(bedtime => (bedtime - now).floor_mod(day)).min() else day
  prove every seconds in 0..time_left { permits(self, now + seconds) } by {
    awake_until_bedtime(self, windows, now, seconds)
  }

  time_left
}

// A device can only fall asleep at the end of a window that no other window covers.
proof fn awake_until_bedtime(hours: Hours, windows: [Window], now: Int, seconds: Int) {
  require hours is :daily(listed) and listed == windows
  require now >= 0 and seconds >= 0 and permits(hours, now)
  require every window in windows {
    permits(hours, window.until) or seconds < (window.until - now).floor_mod(day)
  }

  claim permits(hours, now + seconds)

  if seconds > 0 { awake_until_bedtime(hours, windows, now, seconds - 1) }
}

// Seconds until the device is awake. It's 0 if it's awake now, and a whole day if it never is.
pub fn Hours.time_to_wake(self, now: Time) -> Int {
  :daily(windows) = self else return 0
  if @is_awake(now) { return 0 }
  windows.map(window => (window.from - now).floor_mod(day)).min() else day
}

// The longest stretch for which both are awake, in seconds. It's at most a day.
pub fn Hours.time_together(self, other: Hours) -> Int {
  starts = @waking_times() + other.waking_times()
  starts.map(start => min(@time_left(start), other.time_left(start))).max() else 0
}

fn Hours.waking_times(self) -> List<Time> {
  :daily(windows) = self else return [0]
  windows.map(window => Time(window.from))
}

// Reads a time such as "7:30" or "19:05".
pub fn parse_time_of_day(text: Str) -> TimeOfDay? {
  (hour_digits, some(minute_digits)) = text.cut(':') else return none
  if hour_digits.size > 2 or minute_digits.size != 2 { return none }
  hours = try hour_digits.parse_digits(10)
  minutes = try minute_digits.parse_digits(10)
  if hours >= 24 or minutes >= 60 { return none }
  hours * hour + minutes * minute
}

// Reads a window such as "16:00-19:30". It may end at "24:00".
pub fn parse_window(text: Str) -> Window? {
  (start, some(end)) = text.cut('-') else return none
  from = try parse_time_of_day(start)
  until = if end == "24:00" { 0 } else { try parse_time_of_day(end) }
  if from == until { none } else { Window { from, until } }
}

// Whether the text is "0:00-24:00". A Window can't stand for that, since it ends where it begins.
pub fn is_all_day(text: Str) -> Bool {
  (start, end) = text.cut('-')
  parse_time_of_day(start) == 0 and end == "24:00"
}

// As in "day 2 17:05", or "day 2 Sat 17:05".
pub fn time_text(time: Time, start: Weekday?) -> Text {
  clock = "{(time % day / hour).zero_pad(2)}:{(time % hour / minute).zero_pad(2)}"
  "day {day_text(time / day, start)} {clock}"
}
