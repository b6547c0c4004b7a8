// Generated households in which nothing fails, and the files have all been fetched by the time that
// the laptops come on. A piece may take anything from a millisecond of the wifi to over a minute.
import ./hours { day, hour }
import ./house { House, Trouble }
import ./plan { FileSize, parse }

const wakes = hour

pub type Digits = Int where 1 <= it < 100
pub type Zeros = Int where 0 <= it <= 3
pub type Count = Int where 1 <= it <= 60

// From 1kbit to 10Gbit, at which the largest files here are still within a plan's 100 TB.
pub type WifiZeros = Int where 0 <= it <= 5

pub data Wifi { digits: Digits, zeros: WifiZeros }

pub fn Wifi.speed(self) -> Int { 125 * @digits * 10.pow(@zeros) }

// Its pieces' length is in milliseconds of the wifi. The last one may be short.
pub data File { pieces: Count, digits: Digits, zeros: Zeros, shortened_by: u8 }

pub fn File.piece_size(self, wifi: Wifi) -> FileSize {
  (wifi.speed() * @digits * 10.pow(@zeros)).ceil_div(1000)
}

pub fn File.size(self, wifi: Wifi) -> Int {
  @pieces * @piece_size(wifi) - @piece_size(wifi) * @shortened_by / 256
}

// Each file comes with the devices that want it. It returns the house as the laptops come on.
pub fn start(wifi: Wifi, devices: Str, files: [(File, Text)]) -> House {
  var text = "allowance 100TB\ninternet 100000Gbit\nwifi {wifi.speed() / 125}kbit\n{devices}\n"
  for number, (file, names) in files { text += "file f{number} {file.size(wifi)}B for {names}\n" }
  var house =
    House.with_piece_sizes(parse(text), Trouble {}, files.map(((file, _)) => file.piece_size(wifi)))
  while house.now < wakes { house.tick() }
  house
}

fn House.received(self, device: Size) -> Int { @tally.traffic[device].received }

// Ada's laptop may want the files, or only carry them for cleo, who's on after the desktop sleeps.
test "a copy takes its size divided by the wifi, and at most 2% and 15 seconds more" (
  wifi: Wifi,
  file: File,
  more: [File?; 3],
  is_carried: Bool,
) {
  set_time_limit(120s)
  devices = """
    device desktop free 100TB hours 0:00-20:00
    device ada free 100TB hours 1:00-23:00
    device cleo free {if is_carried { 100 } else { 0 }}TB hours 12:00-23:00
    """
  files = [file] + more.filter_map(other => other)
  size = files.sum(each => each.size(wifi))
  names = "desktop {if is_carried { "cleo" } else { "ada" }}"
  var house = start(wifi, devices, files.map(each => (each, names)))
  while house.received(1) < size and house.now < day { house.tick() }

  seconds = house.now - wakes
  expect size <= seconds * wifi.speed()
  expect 100 * (seconds - 15) * wifi.speed() <= 102 * size
}

test "a device sends no faster than the wifi, however many ask it" (
  wifi: Wifi,
  files: [(File, [Bool; 2]); 3],
) {
  set_time_limit(120s)
  devices = """
    device desktop free 100TB hours always
    device ada free 100TB hours 1:00-23:00
    device ben free 100TB hours 1:00-22:00
    device cleo free 100TB hours 1:01-21:00
    """
  wanted = files.map(((file, [for_ben, for_cleo])) => {
    (file, "desktop ada {if for_ben { "ben" } else { "" }} {if for_cleo { "cleo" } else { "" }}")
  })

  var house = start(wifi, devices, wanted)
  while house.tally.is_waiting() and house.now < day {
    house.tick()
    expect house.tally.traffic.all(traffic => traffic.shared <= (house.now - wakes) * wifi.speed())
  }

  expect not house.tally.is_waiting()
}

test "however fast the wifi, a carrier with room for one file saves that of the first to sleep" (
  wifi: Wifi,
  file: File,
  is_early_first: Bool,
  offset: Zeros,
) {
  set_time_limit(120s)

  // The two holders have no room for each other's files. Until the carrier has heard from both, it
  // may take a piece or two from the wrong one.
  (size, piece_size) = (file.size(wifi), file.piece_size(wifi))
  devices = """
    device carrier free {size + 2 * piece_size}B hours 1:00-23:00
    device early free {size}B hours 0:0{offset}-10:00
    device late free {size}B hours 0:00-11:00
    device cleo free 100TB hours 12:00-23:00
    """
  names = if is_early_first { ["early", "late"] } else { ["late", "early"] }
  var house = start(wifi, devices, names.map(name => (file, "{name} cleo")))
  while house.now < 3 * hour { house.tick() }
  expect house.devices[0].shelf.is_ready(if is_early_first { 0 } else { 1 })
}
