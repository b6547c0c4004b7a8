// Amounts of data and speeds, as a parent writes and reads them. A kilobyte is 1,000 bytes.

// 100 TB. Even if it's passed on in every second of a day, the total fits in an Int.
pub const max_bytes = 100_000_000_000_000

pub type ByteCount = Int where 0 <= it <= max_bytes

// In bytes per second.
pub type Speed = Int where 1 <= it <= max_bytes

// The largest come first, so that "B" is only tried once "kB" and the rest haven't matched.
table SizeUnit | symbol: Str | bytes: Int {
  terabyte     | "TB"        | 1_000_000_000_000
  gigabyte     | "GB"        | 1_000_000_000
  megabyte     | "MB"        | 1_000_000
  kilobyte     | "kB"        | 1_000
  byte         | "B"         | 1
}

table SpeedUnit | symbol: Str | bytes: Int {
  gigabit       | "Gbit"      | 125_000_000
  megabit       | "Mbit"      | 125_000
  kilobit       | "kbit"      | 125
}

// Multiplies a number such as "1.5" by a unit, and drops any fraction of a byte.
fn scale(number: Str, unit: Int) -> ByteCount? {
  (whole, point) = number.cut('.')
  if whole.is_empty() or point == "" { return none }
  fraction = point else ""
  digits = try "{whole}{fraction}".parse_digits(10)
  ByteCount.of(try digits.mul_div(unit, try 10.checked_pow(fraction.size), :floor))
}

// Reads an amount such as "500MB" or "1.5GB".
pub fn parse_size(text: Str) -> ByteCount? {
  unit = try SizeUnit.all.first_where(unit => text.ends_with(unit.symbol))
  scale(text.trim_suffix(unit.symbol), unit.bytes)
}

// Reads bits per second, as in "10Mbit".
pub fn parse_speed(text: Str) -> Speed? {
  unit = try SpeedUnit.all.first_where(unit => text.ends_with(unit.symbol))
  Speed.of(try scale(text.trim_suffix(unit.symbol), unit.bytes))
}

// Rounds down to a tenth of the unit, so that what's under a limit never looks as if it's over.
pub fn size_text(bytes: Int) -> Text {
  require bytes >= 0

  unit = SizeUnit.all.first_where(unit => bytes >= unit.bytes) else SizeUnit.byte
  if unit == :byte { return "{bytes} B" }
  "{(bytes / unit.bytes).with_commas()}.{bytes % unit.bytes * 10 / unit.bytes} {unit.symbol}"
}
