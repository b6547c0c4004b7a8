import ./hours { Window, hour }
import ./plan { DevicePlan, FilePlan, parse }

// Mum is listed first, and ada keeps a file.
fn shares_with(mum_hours: Str, more: Str = "") -> List<ByteCount> {
  daily_shares(parse("""
    allowance 101B
    internet 8Mbit
    device mum free 1GB hours {mum_hours}
    device ada free 1GB hours 15:00-20:00
    file game 1GB for ada
    {more}
    """))
}

test "a device that keeps nothing has a share only if it overlaps one that keeps a file" {
  expect shares_with(each("6:00-7:30", "14:00-15:00", "20:00-15:00")) == [0, 101]
  expect shares_with(each("14:00-15:01", "19:59-1:00", "6:00-7:00 16:00-17:00", "always"))
    == [51, 50]
}

test "a device that wants a file has a share only if it fits" {
  expect shares_with("6:00-7:30", "file film 1GB for mum") == [51, 50]
  expect shares_with("6:00-7:30", "file film 2GB for mum") == [0, 101]
}

test "closed lids don't count" {
  expect shares_with("16:00-17:00", "close {each("mum", "ada")} day 1 0:00") == [51, 50]
}

test "overlapping a helper isn't enough, and the first with a share gets the remainder" {
  expect shares_with("6:00-7:30", "device desktop free 1GB hours always") == [0, 51, 50]
}

type WholeHour = Int where 0 <= it < 24
type Length = Int where 1 <= it < 24

data Laptop { wakes: WholeHour, length: Length, wants: Bool, has_room: Bool }

fn Laptop.is_on(self, at: Int) -> Bool { (at - @wakes).floor_mod(24) < @length }

fn Laptop.listed(self) -> DevicePlan {
  window = Window { from: @wakes * hour, until: (@wakes + @length) % 24 * hour }
  DevicePlan { name: "", free: if @has_room { 1 } else { 0 }, hours: :daily([window]) }
}

test "the shares agree with comparing the hours one by one" (
  laptops: [Laptop; 4],
  allowance: ByteCount,
) {
  var wanted_by = List<Size>(), counted = List<Size>()
  keepers = laptops.filter(laptop => laptop.wants and laptop.has_room)
  for number, laptop in laptops {
    if laptop.wants { wanted_by.push(number) }
    if any at in 0..24 { laptop.is_on(at) and keepers.any(keeper => keeper.is_on(at)) } {
      counted.push(number)
    }
  }

  var expected = List.filled(4, ByteCount(0))
  for number in counted { expected[number] = allowance / counted.size }
  if counted.first() is some(first) { expected[first] += allowance % counted.size }

  devices = laptops.map(laptop => laptop.listed())
  file = FilePlan { name: "", size: 1, wanted_by }
  expect daily_shares(Plan { allowance, internet: 1, wifi: 1, devices, files: [file] }) == expected
}
