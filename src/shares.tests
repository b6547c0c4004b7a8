import ./helpers { WholeHour }
import ./hours { Stay, Window, hour }
import ./plan { DevicePlan, FilePlan, parse }
import ./weekdays { Weekday }

// Each device's share, in a plan whose days are all alike.
fn daily_shares(plan: Plan) -> List<ByteCount> {
  weekly_shares(plan).map(week => {
    expect week == [week[0]; 7]
    week[0]
  })
}

// Mum is listed first, and ada keeps a file.
fn shares_with(mum_hours: Str, more: Str = "") -> List<ByteCount> {
  daily_shares(parse("""
    allowance 101B
    internet 8Mbit
    device mum free 1GB hours {mum_hours}
    device ada free 1GB hours 15:00-20:00
    file game 1GB for ada
    {more}
    """))
}

test "a device that keeps nothing has a share only if it overlaps one that keeps a file" {
  expect shares_with(each("6:00-7:30", "14:00-15:00", "20:00-15:00")) == [0, 101]
  expect shares_with(each("14:00-15:01", "19:59-1:00", "6:00-7:00 16:00-17:00", "always"))
    == [51, 50]
}

test "a device that wants a file has a share only if it fits" {
  expect shares_with("6:00-7:30", "file film 1GB for mum") == [51, 50]
  expect shares_with("6:00-7:30", "file film 2GB for mum") == [0, 101]
}

test "closed lids don't count" {
  expect shares_with("16:00-17:00", "close {each("mum", "ada")} day 1 0:00") == [51, 50]
}

test "overlapping a helper isn't enough, and the first with a share gets the remainder" {
  expect shares_with("6:00-7:30", "device desktop free 1GB hours always") == [0, 51, 50]
}

// The week begins on Friday.
fn week_with(mum_hours: Str, more: Str = "") -> Plan {
  parse("""
    start fri
    allowance 101B
    internet 8Mbit
    device mum free 1GB hours {mum_hours}
    device ada free 1GB hours fri-mon 15:00-20:00
    file game 1GB for ada
    {more}
    """)
}

test "a day is split among those who have hours in it, even the end of last night's" {
  expect weekly_shares(week_with("sat,mon 19:00-0:01"))
    == [[0, 51, 51, 51, 101, 0, 0], [101, 50, 50, 50, 0, 0, 0]]
  expect weekly_shares(week_with("sat {each("19:00-24:00", "always")}"))
    == [[0, 51, 0, 0, 0, 0, 0], [101, 50, 101, 101, 0, 0, 0]]
}

test "the same clock times on different days don't overlap" {
  expect weekly_shares(week_with("tue-thu 15:00-20:00 sat 6:00-7:00"))
    == [[0; 7], [101, 101, 101, 101, 0, 0, 0]]
}

test "the smallest share is that of the day with the most sharers" {
  expect smallest_share(week_with("mon 16:00-17:00")) == 50
  expect smallest_share(week_with("tue 16:00-17:00", "file film 1GB for mum")) == 101
}

// It takes 60 B a minute.
const trickle = "stream 0.008kbit hours"

test "what the stream takes is set aside first, whether or not anyone is on with it" {
  hours = each("16:00-16:01", "23:00-23:01", "3:00-3:01 3:00-3:01")
  expect shares_with("16:00-17:00", "{trickle} {hours}") == [21, 20]
  expect shares_with("16:00-17:00", "{trickle} {each("16:00-16:02", "always")}") == [0, 0]
}

test "a stream that runs past midnight is set aside from both days, even day 1" {
  expect weekly_shares(week_with("tue 6:00-7:00", "{trickle} thu,sun 23:59-0:01"))[1]
    == [41, 101, 41, 41, 0, 0, 0]
}

test "the smallest share goes by what the stream leaves, on days when it leaves any" {
  expect smallest_share(week_with("mon 16:00-17:00", "{trickle} sat 9:00-9:01")) == 41
  expect smallest_share(week_with("mon 16:00-17:00", "{trickle} wed 9:00-9:01")) == 50
  expect smallest_share(week_with("mon 16:00-17:00", "{trickle} mon always")) == 101
}

type Length = Int where 1 <= it < 24

data Laptop { wakes: WholeHour, length: Length, wants: Bool, has_room: Bool }

fn Laptop.is_on(self, at: Int) -> Bool { (at - @wakes).floor_mod(24) < @length }

fn Laptop.listed(self) -> DevicePlan {
  window = Window { from: @wakes * hour, until: (@wakes + @length) % 24 * hour }
  DevicePlan { name: "", free: if @has_room { 1 } else { 0 }, hours: :daily([window]) }
}

test "the shares agree with comparing the hours one by one" (
  laptops: [Laptop; 4],
  allowance: ByteCount,
) {
  var wanted_by = List<Size>(), counted = List<Size>()
  keepers = laptops.filter(laptop => laptop.wants and laptop.has_room)
  for number, laptop in laptops {
    if laptop.wants { wanted_by.push(number) }
    if any at in 0..24 { laptop.is_on(at) and keepers.any(keeper => keeper.is_on(at)) } {
      counted.push(number)
    }
  }

  var expected = List.filled(4, ByteCount(0))
  for number in counted { expected[number] = allowance / counted.size }
  if counted.first() is some(first) { expected[first] += allowance % counted.size }

  devices = laptops.map(laptop => laptop.listed())
  file = FilePlan { name: "", size: 1, wanted_by }
  expect daily_shares(Plan { allowance, internet: 1, wifi: 1, devices, files: [file] }) == expected
}

// It's on for `length` hours, on each of the days that it visits.
data Visitor { laptop: Laptop, visits: [Bool; 7] }

// `at` is in hours from Monday's first.
fn Visitor.is_on(self, at: Int) -> Bool {
  @laptop.is_on(at) and @visits[(at - @laptop.wakes).floor_mod(168) / 24]
}

fn Visitor.listed(self, start: Weekday) -> DevicePlan {
  stays = Weekday.all
    .filter(weekday => @visits[Int(weekday)])
    .map(weekday => Stay { weekday, from: @laptop.wakes * hour, length: @laptop.length * hour })
  DevicePlan { ..@laptop.listed(), hours: :weekly(start, stays) }
}

test "a week's shares agree with comparing its hours one by one" (
  visitors: [Visitor; 4],
  start: Weekday,
  allowance: ByteCount,
) {
  wanted_by = List.filled_by(4, number => Size(number)).filter(at => visitors[at].laptop.wants)
  keepers = visitors.filter(visitor => visitor.laptop.wants and visitor.laptop.has_room)
  var expected: [WeekOfShares; 4] = [[0; 7]; 4], parts = List<Int>()
  for today in 0..7 {
    midnight = 24 * (Int(start) + today)
    counted = [0, 1, 2, 3].filter(number => {
      visitor = visitors[number]
      (any at in midnight..midnight + 24 { visitor.is_on(at) }) and any at in 0..168 {
        visitor.is_on(at) and keepers.any(keeper => keeper.is_on(at))
      }
    })

    first = counted.first() else continue
    for number in counted { expected[number][today] = allowance / counted.size }
    expected[first][today] += allowance % counted.size
    parts.push(allowance / counted.size)
  }

  devices = visitors.map(visitor => visitor.listed(start))
  file = FilePlan { name: "", size: 1, wanted_by }
  plan = Plan { allowance, internet: 1, wifi: 1, devices, files: [file], start }
  expect weekly_shares(plan) == expected and smallest_share(plan) == (parts.min() else 0)
}
