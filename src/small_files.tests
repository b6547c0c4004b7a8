// Generated households in which ada wants a small file, and two others keep files of any size.
import ./hours { day }
import ./house { House, Trouble }
import ./plan { parse }

// Each makes ada's file take over two hours, or a few days' allowance.
table Bottleneck | lines: Str {
  line           | "allowance 1TB\ninternet 1Mbit"
  stream         | "allowance 1TB\ninternet 8Mbit\nstream 7Mbit hours 0:20-3:00"
  allowance      | "allowance 600MB\ninternet 100Mbit"
  wifi           | "allowance 1TB\ninternet 100Mbit\nwifi 1Mbit"
}

type Terabytes = Int where 1 <= it <= 40
type Shutdowns = Int where 48 <= it <= 96

// It keeps one large file, or the same in a hundred parts. Any spare room can carry ada's file.
data Other { size: Terabytes, is_split: Bool, meets_ada: Bool, has_spare_room: Bool }

fn Other.device_line(self, name: Str) -> Text {
  free = 1000 * @size + if @has_spare_room { 1 } else { 0 }
  "device {name} free {free}GB hours {if @meets_ada { "0:00-2:00" } else { "4:00-5:00" }}\n"
}

fn Other.file_lines(self, name: Str) -> Text {
  count = if @is_split { 100 } else { 1 }
  List.filled_by(count, at => "file {name}{at} {1000 * @size / count}GB for {name}\n").join("")
}

test "a small file gets ready despite shutdowns, whatever the other devices keep" (
  bottleneck: Bottleneck,
  ben: Other,
  cleo: Other,
  is_listed_last: Bool,
  can_carry: Bool,
  shutdowns: Shutdowns,
  seed: u8,
) {
  set_time_limit(120s)
  devices = "device ada free {if can_carry { "1TB" } else { "1GB" }} hours 0:30-2:00\n"
    + ben.device_line("ben")
    + cleo.device_line("cleo")
  (small, large) = ("file album 1GB for ada\n", ben.file_lines("ben") + cleo.file_lines("cleo"))
  files = if is_listed_last { large + small } else { small + large }
  var house = House(parse("{bottleneck.lines}\n{devices}{files}"), Trouble { seed, shutdowns })
  while house.now < 60 * day and house.tally.deliveries[0].progress is :waiting(_) { house.tick() }
  expect house.tally.deliveries[0].progress is :ready(_)
}
