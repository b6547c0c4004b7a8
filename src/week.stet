// The days of the week, as a parent writes and reads them.

pub table Weekday | title: Str {
  mon             | "Mon"
  tue             | "Tue"
  wed             | "Wed"
  thu             | "Thu"
  fri             | "Fri"
  sat             | "Sat"
  sun             | "Sun"
}

pub fn Weekday.after(self, days: Size) -> Weekday { Weekday.all[(Int(self) + days) % 7] }

// As in "2 Sat", or just "2" if the plan doesn't say which weekday it starts on.
pub fn day_text(days_gone: Size, start: Weekday?) -> Text {
  first = start else return "{days_gone + 1}"
  "{days_gone + 1} {first.after(days_gone).title}"
}
