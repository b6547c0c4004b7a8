// The days of the week, as a parent writes and reads them.

pub table Weekday | title: Str {
  mon             | "Mon"
  tue             | "Tue"
  wed             | "Wed"
  thu             | "Thu"
  fri             | "Fri"
  sat             | "Sat"
  sun             | "Sun"
}

pub fn Weekday.after(self, days: Size) -> Weekday { Weekday.all[(Int(self) + days) % 7] }

// It's 0 for the same day.
pub fn Weekday.days_until(self, other: Weekday) -> Size { (Int(other) - Int(self)).floor_mod(7) }

// Reads a day, or a range such as "fri-mon".
fn parse_range(text: Str) -> List<Weekday>? {
  (first_name, last_name) = text.cut('-')
  first = try Weekday.from_name(first_name)
  last = try Weekday.from_name(last_name else return [first])
  if first == last { return none }
  List.filled_by(first.days_until(last) + 1, days => first.after(days))
}

// Reads a day word such as "mon-thu,sat". Each day is in the result once.
pub fn parse_days(word: Str) -> List<Weekday>? {
  var named = List<Weekday>()
  for part in word.split(',') { named.append(try parse_range(part)) }
  Weekday.all.filter(weekday => named.has(weekday))
}

// Whether it's meant as a day word, even a wrong one such as "Monday" or "mon-mon".
pub fn mentions_a_day(word: Str) -> Bool {
  Weekday.all.any(weekday => word.lower_ascii().contains(weekday.name))
}

// As in "2 Sat", or just "2" if the plan doesn't say which weekday it starts on.
pub fn day_text(days_gone: Size, start: Weekday?) -> Text {
  first = start else return "{days_gone + 1}"
  "{days_gone + 1} {first.after(days_gone).title}"
}
