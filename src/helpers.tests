// What several test files use to write their plans. Times are in seconds from the start of the run.
import ./hours { day, hour, minute }

pub const megabyte = 1_000_000

pub type WholeHour = Int where 0 <= it < 24

// How bad a fault is. Each kind of generated household has its own worst case.
pub type Chance<worst> = Int where 0 <= it <= worst

pub fn clock(time: Int) -> Text { "{time % day / hour}:{(time % hour / minute).zero_pad(2)}" }

fn date(time: Int) -> Text { "day {time / day + 1} {clock(time)}" }

pub data Span { from: Int, until: Int }

pub fn Span.of_minutes(from: Int, until: Int, start: Int = 0) -> Span {
  Span { from: start + from * minute, until: start + until * minute }
}

pub fn Span.covers(self, time: Int) -> Bool { @from <= time < @until }

// As in "16:00-19:30".
pub fn Span.window(self) -> Text { "{clock(@from)}-{clock(@until)}" }

pub fn Span.close_line(self, device: Str) -> Text {
  "close {device} {date(@from)} until {date(@until)}\n"
}

// A window that's given in minutes from `start`, which may take it past noon or midnight.
pub fn window(start: Int, from: Int, until: Int) -> Text {
  Span.of_minutes(from, until, start).window()
}
