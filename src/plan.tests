import ./hours { hour }

const start = "allowance 1GB\ninternet 8Mbit\ndevice ada free 5GB hours always\n"

test "a plan with every kind of line" {
  text = """
    # A comment, and then a blank line.

    allowance 20GB  # a day
    internet 8Mbit
    wifi 80Mbit
    device ada free 5GB hours 7:00-8:00 22:00-1:00
    device ben free 0B hours always
    file game 1.5GB for ben ada
    close ada day 1 7:30 until day 2 0:00
    close ben day 3 1:00
    """
  windows = [Window { from: 7 * hour, until: 8 * hour }, Window { from: 22 * hour, until: hour }]
  expect parse(text) == Plan {
    allowance: 20_000_000_000,
    internet: 1_000_000,
    wifi: 10_000_000,
    devices: [
      DevicePlan { name: "ada", free: 5_000_000_000, hours: :daily(copy windows) },
      DevicePlan { name: "ben", free: 0, hours: :always },
    ],
    files: [FilePlan { name: "game", size: 1_500_000_000, wanted_by: [1, 0] }],
    closures: [
      Closure { device: 0, from: 27_000, until: day },
      Closure { device: 1, from: 2 * day + hour, until: none },
    ],
  }
}

test "wifi is 100Mbit if it's left out" {
  expect parse(start + "file a 1B for ada") == parse(start + "wifi 100Mbit\nfile a 1B for ada")
}

fn mistake_in(text: Str) -> Text {
  _ = parse(text) catch e { return "{e.line else 0}: {e.message}" }
  "none"
}

test "a mistake is reported with its line" {
  (line, message) = each(
    ("allowance 2GB", "allowance is already set"),
    ("start", "expected one value after start"),
    ("start sat sun", "expected one value after start"),
    ("start friday", "expected a day such as mon, but found friday"),
    ("start sat,sun", "expected a day such as mon, but found sat,sun"),
    ("wifi", "expected one value after wifi"),
    ("wifi fast", "expected a speed such as 10Mbit, but found fast"),
    ("device ada free 1GB hours always", "ada is already listed"),
    ("device ben free 1GB hours", "expected: device NAME free SIZE hours FROM-UNTIL..."),
    ("device ben free 1GB hours late", "expected hours such as 16:00-19:30, but found late"),
    (
      "device ben free 1GB hours xyz 7:00-8:00",
      "expected hours such as 16:00-19:30, but found xyz",
    ),
    (
      "device ben free 1GB hours sat 7:00-7:00",
      "expected hours such as 16:00-19:30, but found 7:00-7:00",
    ),
    (
      "device ben free 1GB hours always 7:00-8:00",
      "expected hours such as 16:00-19:30, but found always",
    ),
    ("device ben free 1GB hours sat", "expected hours after sat"),
    ("device ben free 1GB hours sat sun always", "expected hours after sat"),
    ("device ben free 1GB hours sat always sun-mon", "expected hours after sun-mon"),
    ("file a big for ada", "expected a size such as 1.5GB, up to 100TB, but found big"),
    ("file a 0GB for ada", "a file can't be empty"),
    ("file a 1GB for", "expected: file NAME SIZE for DEVICE..."),
    ("file a 1GB for ben", "no device named ben is listed above"),
    ("file a 1GB for ada ada", "ada is named twice"),
    ("close ada", "expected: close DEVICE day N HH:MM, and optionally until day N HH:MM"),
    ("close ada day 0 7:00", "expected a time such as day 1 17:30, but found day 0 7:00"),
    ("close ada day 1 7:00 until day 1 7:00", "it has to open after it closes"),
    (
      "bedtime 7:00",
      "bedtime isn't start, allowance, internet, wifi, stream, device, file or close",
    ),
  )
  expect mistake_in(start + line) == "4: {message}"
}

test "start may come once, on any line" {
  rest = start + "file a 1B for ada"
  expect parse(each("start fri\n{rest}", "{rest}\nstart fri")).start == :fri
  expect mistake_in("start fri\n{rest}\nstart fri") == "6: start is already set"
}

test "a wrong day word is refused" {
  word =
    each("mon-mon", "sat,sun-sun", "tues", "Mon", "mon-xyz", "mon-", "-mon", "sat,", "mon-tue-wed")
  expect mistake_in(start + "device ben free 1GB hours {word} 7:00-8:00\nstart mon")
    == "4: expected days such as sat, mon-thu or fri,sun, but found {word}"
}

test "hours that name a day need a start line, even if they name every day" {
  hours = each("sat 7:00-8:00", "mon-sun always", "0:00-24:00 sat 7:00-8:00")
  expect mistake_in(start + "device ben free 1GB hours {hours}\nfile a 1B for ben")
    == "0: ben's hours name a day, but there's no start line"
}

// For each of the first seven days, how many of its whole hours the device is on at.
fn hours_each_day(hours: Str) -> List<Int> {
  plan = parse(start + "device ben free 1GB hours {hours}\nfile a 1B for ben\nstart fri")
  List.filled_by(7, days => {
    List
      .filled_by(24, at => days * day + at * hour)
      .count(now => plan.devices[1].hours.is_awake(now))
  })
}

test hours_each_day {
  "7:00-8:00 mon-thu 16:00-19:00 fri,sat 14:00-1:00 sun always" => [11, 12, 24, 4, 4, 4, 4]
  "sat 7:00-8:00 9:00-11:00 sun 7:00-8:00 sat 10:00-12:00" => [0, 4, 1, 0, 0, 0, 0]
  "sat-tue,mon,thu 7:00-8:00"      => [0, 1, 1, 1, 1, 0, 1]
  "sun-sat 7:00-8:00"              => [1, 1, 1, 1, 1, 1, 1]
  "thu 22:00-3:00"                 => [3, 0, 0, 0, 0, 0, 2]
  "sat 22:00-24:00 mon 22:00-0:00" => [0, 2, 0, 2, 0, 0, 0]
  "sat 0:00-24:00 22:00-1:00"      => [0, 24, 1, 0, 0, 0, 0]
  "sat 22:00-1:00 always"          => [0, 24, 1, 0, 0, 0, 0]
  "always sat 7:00-8:00"           => [24, 24, 24, 24, 24, 24, 24]
  "always"                         => [24, 24, 24, 24, 24, 24, 24]
  "23:00-1:00"                     => [2, 2, 2, 2, 2, 2, 2]
}

test "0:00-24:00 means always, alone or among other windows" {
  hours = each("0:00-24:00", "00:00-24:00", "7:00-8:00 0:00-24:00", "0:00-24:00 22:00-1:00")
  plan = parse(start + "device ben free 1GB hours {hours}\nfile a 1B for ben")
  expect plan.devices[1].hours == :always
}

test "a window that's empty or wrong is refused, even beside 0:00-24:00" {
  window = each("7:00-7:00", "0:00-0:00", "24:00-24:00", "0:00-24:01", "late")
  hours = each("{window}", "0:00-24:00 {window}", "{window} 0:00-24:00")
  expect mistake_in(start + "device ben free 1GB hours {hours}")
    == "4: expected hours such as 16:00-19:30, but found {window}"
}

test "a window that ends at 24:00 and begins later than 0:00 isn't all day" {
  plan = parse(start + "device ben free 1GB hours 0:01-24:00\nfile a 1B for ben")
  expect plan.devices[1].hours == :daily([Window { from: 60, until: 0 }])
}

test "a mistake in the plan as a whole" {
  expect mistake_in("") == "0: there's no allowance line"
  expect mistake_in("allowance 1GB") == "0: there's no internet line"
  expect mistake_in("allowance 1GB\ninternet 1Mbit") == "0: there's no device line"
  expect mistake_in(start) == "0: there's no file line"
  expect mistake_in(start + "file a 1B for ada\nfile a 1B for ada") == "5: a is already listed"
  expect mistake_in(start + "file a 100TB for ada\nfile b 1B for ada")
    == "5: the files add up to more than 100TB"
}

test "a device keeps the files that fit, in order" {
  plan = parse(start + "file a 3GB for ada\nfile b 3GB for ada\nfile c 2GB for ada")
  expect plan.files_kept_by(0) == [0, 2] and plan.files_left_out().keys() == [1]
}

const whole = "{start}file a 1B for ada\n"

test "a stream may come once, on any line" {
  line = "stream 4Mbit hours 19:00-21:00\n"
  hours = Hours.daily([Window { from: 19 * hour, until: 21 * hour }])
  expect parse(each(line + whole, whole + line)).stream == Stream { speed: 500_000, hours }
  expect mistake_in(line + whole + line) == "6: stream is already set"
}

fn mistake_in_stream(words: Str) -> Text { mistake_in("stream {words}\n{whole}") }

test mistake_in_stream {
  "7.999992Mbit hours always" => "none"
  "8Mbit hours always"        => "0: the stream has to be slower than the internet"
  "1Gbit hours always"        => "0: the stream has to be slower than the internet"
  "0Mbit hours always"        => "1: expected a speed such as 10Mbit, but found 0Mbit"
  "4Mbit"                     => "1: expected: stream SPEED hours FROM-UNTIL..."
  "4Mbit hours"               => "1: expected: stream SPEED hours FROM-UNTIL..."
  "4Mbit hours sat always"    => "0: the stream's hours name a day, but there's no start line"
}

test "a stream's hours are read as a device's are" {
  hours = each("always", "0:00-24:00", "22:00-1:00 7:00-8:00", "7:00-8:00 fri-sun 23:00-0:30")
  plan = parse(whole + "stream 1Mbit hours {hours}\ndevice ben free 1GB hours {hours}\nstart thu")
  expect plan.stream?.hours == plan.devices[1].hours
}

test "a stream's hours are refused as a device's are" {
  hours = each("late", "7:00-7:00", "always 7:00-8:00", "sat", "Monday 7:00-8:00")
  expect mistake_in(whole + "stream 1Mbit hours {hours}")
    == mistake_in(whole + "device ben free 1GB hours {hours}")
}

test "the television isn't a device that can be closed" {
  expect mistake_in(whole + "stream 1Mbit hours always\nclose stream day 1 7:00")
    == "6: no device named stream is listed above"
}
