import ./catalog { Catalog }
import ./helpers { megabyte }
import ./plan { parse }

test house_piece_size {
  1, 1_000_000, 10_000_000, 99_000_000                 => 50_000_000
  1, 1_000, 10_000_000, 99_000_000                     => 60_000
  1, 1_000_000, 1_000, 99_000_000                      => 10_000
  1, 1_000_000, 10_000_000, 7_000                      => 7_000
  1, 1_000_000, 10_000_000, 0                          => 1
  1_000_000_000_000, 1_000_000, 10_000_000, 99_000_000 => 500_000_000
}

// With a 1 GB game for ada, the files come to 20 TB.
fn beside_archive(lines: Str) -> Plan {
  parse("""
    device ada free 1TB hours 16:00-18:00
    device nas free 20TB hours always
    file archive 19999GB for nas
    file game 1GB for ada
    {lines}
    """)
}

fn megabytes_beside_archive(lines: Str) -> List<Int> {
  piece_sizes(beside_archive(lines)).map(size => size / megabyte)
}

test megabytes_beside_archive {
  "allowance 1TB\ninternet 8Mbit"                                 => [10_000, 120]
  "allowance 1TB\ninternet 8Mbit\nstream 7Mbit hours 15:00-19:00" => [10_000, 15]
  "allowance 1TB\ninternet 8Mbit\nstream 7Mbit hours 17:00-19:00" => [10_000, 120]
  "allowance 1TB\ninternet 8Mbit\nwifi 1Mbit"                     => [10_000, 75]
  "allowance 100MB\ninternet 8Mbit"                               => [10_000, 50]
  "allowance 1TB\ninternet 1Gbit\nwifi 1Gbit"                     => [10_000, 10_000]
  "allowance 1TB\ninternet 8Mbit\nfile film 499GB for ada"        => [10_249, 120, 500]
}

test "a day on which the stream leaves little allowance doesn't make a game's pieces tiny" {
  lines = "start mon\nallowance 4501MB\ninternet 8Mbit\nstream 5Mbit hours sun 19:00-21:00"
  expect megabytes_beside_archive(lines) == [10_000, 120]
}

type Gigabytes = Int where 1 <= it <= 500
data Wish { size: Gigabytes, device: DeviceNumber }
type DeviceNumber = Int where 0 <= it < 8

test "however many files there are, they add no more than 6,000 pieces to one each" (
  wishes: [Wish; 40],
) {
  var text = "allowance 100GB\ninternet 1Mbit\n"
  for number in 0..8 { text += "device d{number} free 100TB hours always\n" }
  for at, wish in wishes { text += "file f{at} {wish.size}GB for d{wish.device}\n" }
  plan = parse(text)
  expect Catalog(plan.files.map(file => file.size), piece_sizes(plan)).pieces.size <= 6000 + 40
}
