// What the parent lists: the connection, the allowance, the devices, the files and any stream.
import ./amounts { ByteCount, Speed, max_bytes, parse_size, parse_speed }
import ./hours {
  Hours, Stay, Time, Window, day, is_all_day, parse_time_of_day, parse_window, time_permitted,
  whole_day,
}
import ./weekdays { Weekday, mentions_a_day, parse_days }

pub type FileSize = Int where 1 <= it <= max_bytes

pub data DevicePlan { name: Text, free: ByteCount, hours: Hours }

// Devices and files are known by their positions in the plan.
pub data FilePlan { name: Text, size: FileSize, wanted_by: List<Size> }

// A laptop's lid that closes without warning. The devices don't know of these in advance.
pub data Closure { device: Size, from: Time, until: Time? }

// The television. It takes this much of the line in every second of its hours.
pub data Stream { speed: Speed, hours: Hours }

// Up to ten years. The total that's downloaded in that time still fits in an Int.
pub type DayNumber = Int where 1 <= it <= 3650

pub data Plan {
  allowance: ByteCount,
  internet: Speed,
  wifi: Speed,
  devices: List<DevicePlan>,
  files: List<FilePlan>,
  closures: List<Closure> = [],
  // Day 1's weekday.
  start: Weekday? = none,
  stream: Stream? = none,
} where devices.size > 0 and (stream is not some(listed) or listed.speed < internet)

pub data Mistake { line: Int?, message: Text }

data BadLine { message: Text }

fn bad(message: Str) -> BadLine { BadLine { message } }

const default_wifi = 12_500_000  // 100Mbit

type Draft {
  allowance: ByteCount? = none,
  internet: Speed? = none,
  wifi: Speed? = none,
  devices: List<DevicePlan> = [],
  files: List<FilePlan> = [],
  closures: List<Closure> = [],
  start: Weekday? = none,
  stream: Stream? = none,
}

fn read_size(word: Str) -> ByteCount {
  parse_size(word) else fail bad("expected a size such as 1.5GB, up to 100TB, but found {word}")
}

fn read_speed(word: Str) -> Speed {
  parse_speed(word) else fail bad("expected a speed such as 10Mbit, but found {word}")
}

fn read_weekday(word: Str) -> Weekday {
  Weekday.from_name(word) else fail bad("expected a day such as mon, but found {word}")
}

fn read_window(word: Str) -> Window {
  parse_window(word) else fail bad("expected hours such as 16:00-19:30, but found {word}")
}

fn read_daily_hours(words: [Str]) -> Hours {
  if words is ["always"] { return :always }
  windows = words.filter(word => not is_all_day(word)).map(word => read_window(word))
  if words.any(word => is_all_day(word)) { :always } else { :daily(windows) }
}

fn read_days(word: Str) -> List<Weekday> {
  parse_days(word) else fail bad("expected days such as sat, mon-thu or fri,sun, but found {word}")
}

// Reads a day word and the windows that it governs.
fn read_stays(day_word: Str, words: [Str]) -> List<Stay> {
  weekdays = read_days(day_word)
  if words.is_empty() { fail bad("expected hours after {day_word}") }
  words.flat_map(word => {
    if word == "always" or is_all_day(word) { return weekdays.map(weekday => whole_day(weekday)) }
    window = read_window(word)
    weekdays.map(weekday => window.on(weekday))
  })
}

// How many words come before the next day word.
fn count_windows(words: [Str]) -> Size {
  words.find_where(word => mentions_a_day(word)) else words.size
}

// The start line may come later, so Monday stands in for it until the whole plan has been read.
fn read_hours(words: [Str]) -> Hours {
  var at = count_windows(words)
  daily = read_daily_hours(words[..at])
  if at == words.size { return daily }

  var stays = daily.stays()
  while at < words.size {
    end = at + 1 + count_windows(words[at + 1..])
    stays.append(read_stays(words[at], words[at + 1..end]))
    at = end
  }

  :weekly(:mon, stays)
}

fn parse_time(day_word: Str, time_word: Str) -> Time? {
  number = try DayNumber.of(try day_word.parse_digits(10))
  (number - 1) * day + try parse_time_of_day(time_word)
}

fn read_time(day_word: Str, time_word: Str) -> Time {
  time = parse_time(day_word, time_word)
  time else fail bad("expected a time such as day 1 17:30, but found day {day_word} {time_word}")
}

fn Draft.device_named(self, name: Str) -> Size {
  found = @devices.find_where(device => device.name == name)
  found else fail bad("no device named {name} is listed above")
}

fn Draft.add_device(edit self, words: [Str]) {
  ["device", name, "free", free, "hours", _, ..] =
    words else fail bad("expected: device NAME free SIZE hours FROM-UNTIL...")

  if @devices.any(device => device.name == name) { fail bad("{name} is already listed") }
  @devices.push(DevicePlan { name, free: read_size(free), hours: read_hours(words[5..]) })
}

fn Draft.add_file(edit self, words: [Str]) {
  ["file", name, amount, "for", _, ..] =
    words else fail bad("expected: file NAME SIZE for DEVICE...")

  if @files.any(file => file.name == name) { fail bad("{name} is already listed") }
  size = FileSize.of(read_size(amount)) else fail bad("a file can't be empty")
  if @files.sum(file => file.size) + size > max_bytes {
    fail bad("the files add up to more than 100TB")
  }

  var wanted_by = List<Size>()
  for word in words[4..] {
    device = @device_named(word)
    if wanted_by.has(device) { fail bad("{word} is named twice") }
    wanted_by.push(device)
  }

  @files.push(FilePlan { name, size, wanted_by })
}

fn Draft.add_closure(edit self, words: [Str]) {
  usage = "expected: close DEVICE day N HH:MM, and optionally until day N HH:MM"
  ["close", name, "day", day_word, time_word, ..] = words else fail bad(usage)
  from = read_time(day_word, time_word)
  until: Time? = match words[5..] {
    [] => none
    ["until", "day", end_day, end_time] => read_time(end_day, end_time)
    else => fail bad(usage)
  }

  if until is some(end) and end <= from { fail bad("it has to open after it closes") }
  @closures.push(Closure { device: @device_named(name), from, until })
}

fn Draft.set_stream(edit self, words: [Str]) {
  if @stream is not none { fail bad("stream is already set") }
  ["stream", speed, "hours", _, ..] =
    words else fail bad("expected: stream SPEED hours FROM-UNTIL...")

  @stream = Stream { speed: read_speed(speed), hours: read_hours(words[3..]) }
}

// Returns the value from a line such as "allowance 20GB".
fn only_value(words: [Str], is_set: Bool) -> Str {
  if is_set { fail bad("{words[0]} is already set") }
  [_, value] = words else fail bad("expected one value after {words[0]}")
  value
}

fn Draft.add_line(edit self, words: [Str]) {
  match words.first() else return {
    "start" => @start = read_weekday(only_value(words, @start is not none))
    "allowance" => @allowance = read_size(only_value(words, @allowance is not none))
    "internet" => @internet = read_speed(only_value(words, @internet is not none))
    "wifi" => @wifi = read_speed(only_value(words, @wifi is not none))
    "stream" => @set_stream(words)
    "device" => @add_device(words)
    "file" => @add_file(words)
    "close" => @add_closure(words)
    else =>
      fail bad("{words[0]} isn't start, allowance, internet, wifi, stream, device, file or close")
  }
}

fn missing(keyword: Str) -> Mistake { Mistake { line: none, message: "there's no {keyword} line" } }

// Ties hours to day 1's weekday, once the whole plan has been read.
fn starting_on(start: Weekday?, hours: Hours, owner: Str) -> Hours {
  if start is some(weekday) { return :weekly(weekday, hours.stays()) }
  if hours is :weekly(_, _) {
    fail Mistake { line: none, message: "{owner}'s hours name a day, but there's no start line" }
  }

  hours
}

pub fn parse(text: Str) -> Plan {
  var draft = Draft {}
  for index, line in text.trim_prefix("\u{feff}").lines() {
    (content, _) = line.cut('#')
    draft.add_line(content.words().list()) catch e {
      fail Mistake { line: index + 1, message: e.message }
    }
  }

  allowance = draft.allowance else fail missing("allowance")
  internet = draft.internet else fail missing("internet")
  if draft.devices.is_empty() { fail missing("device") }
  if draft.files.is_empty() { fail missing("file") }
  for edit device in draft.devices {
    device.hours = starting_on(draft.start, device.hours, device.name)
  }

  if edit draft.stream is some(stream) {
    stream.hours = starting_on(draft.start, stream.hours, "the stream")
    if stream.speed >= internet {
      fail Mistake { line: none, message: "the stream has to be slower than the internet" }
    }
  }

  wifi = draft.wifi else default_wifi
  Plan {
    allowance,
    internet,
    wifi,
    devices: draft.devices,
    files: draft.files,
    closures: draft.closures,
    start: draft.start,
    stream: draft.stream,
  }
}

// The bytes that the stream takes in this second.
pub fn Plan.streamed_at(self, now: Time) -> ByteCount {
  claim result == @streamed_on(now / day, now % day + 1) - @streamed_on(now / day, now % day)

  if @stream is some(stream) and stream.hours.is_awake(now) { stream.speed } else { 0 }
}

// The bytes that the stream takes in the first `seconds` of a day.
pub spec fn Plan.streamed_on(self, today: Int, seconds: Int) -> Int {
  stream = @stream else return 0
  stream.speed * time_permitted(stream.hours, today * day, seconds)
}

// The files that a device will keep: those it wants, in order, skipping any that doesn't fit.
pub fn Plan.files_kept_by(self, device: Size) -> List<Size> {
  var kept = List<Size>(), room: Int = @devices[device].free
  for number, file in @files {
    if file.wanted_by.has(device) and file.size <= room {
      kept.push(number)
      room -= file.size
    }
  }

  kept
}

// The files that no device will keep. They're never fetched.
pub fn Plan.files_left_out(self) -> Set<Size> {
  var left_out = Set.of(List.filled_by(@files.size, file => Size(file)))
  for device in 0..@devices.size {
    for file in @files_kept_by(device) { _ = left_out.swap_remove(file) }
  }

  left_out
}
