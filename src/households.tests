// Generated households, with an onlooker who checks the rules after every second. It works out
// bedtimes, room and contents from the generated numbers, and not with the devices' code.
import ./device { Device }
import ./hours { day }
import ./house { House, Trouble }
import ./network { Faults }
import ./payload { original }
import ./plan { parse }

const megabyte = 1_000_000

// Everyone's hours fall in the first half hour of the day, so that they often overlap.
type Minutes = Int where 0 <= it < 15
type Megabytes = Int where 1 <= it <= 120
type Chance = Int where 0 <= it <= 60

data Child { wakes: Minutes, extra: Minutes, clutter: u8, wants: [Bool; 2], closes: Minutes? }

data Household {
  first: Child,
  others: [Child?; 3],
  sizes: [Megabytes; 2],
  allowance: Megabytes,
  drop: Chance,
  repeat: Chance,
  damage: Chance,
  delay: Chance,
  shutdowns: u8,
  seed: u8,
}

fn Child.sleeps(self) -> Int { @wakes + 3 + @extra }

// Generated numbers tend to be small, and that should mean several pieces with room to spare.
fn Child.free_bytes(self) -> Int { 3 * (255 - Int(@clutter)) * megabyte }

fn Household.file_bytes(self, file: Size) -> Int { (51 + 2 * @sizes[file]) * megabyte }

fn Household.children(self) -> List<Child> {
  [Child { ..@first, wants: [true, true] }] + @others.filter_map(child => child)
}

fn Household.allowed_bytes(self) -> Int { (100 + 4 * @allowance) * megabyte }

fn Household.start(self) -> House {
  var text = "allowance {@allowed_bytes()}B\ninternet 16Mbit\n"
  var wanted_by = ["", ""].map(names => copy names)
  for number, child in @children() {
    hours = "0:{child.wakes.zero_pad(2)}-0:{child.sleeps().zero_pad(2)}"
    text += "device d{number} free {child.free_bytes()}B hours {hours}\n"
    if child.closes is some(minute) {
      text += "close d{number} day 1 0:{minute.zero_pad(2)} until day 2 0:00\n"
    }

    for file, is_wanted in child.wants {
      if is_wanted { wanted_by[file] += " d{number}" }
    }
  }

  for file, names in wanted_by { text += "file f{file} {@file_bytes(file)}B for{names}\n" }
  network = Faults { drop: @drop, repeat: @repeat, damage: @damage / 3, delay: @delay / 3 }
  House(parse(text), Trouble { seed: @seed, network, shutdowns: Int(@shutdowns) / 10 })
}

fn bytes_stored(device: Device) -> Int {
  device.shelf.slots.sum(slot => match slot.contents {
    :empty => 0
    :partial(payload) | :checked(payload) => payload.size
  })
}

fn has_whole_file(device: Device, file: Size, size: Size) -> Bool {
  var whole = original(file, 0, 0)
  for slot in device.shelf.slots {
    if slot.piece.file == file and slot.contents is :checked(part) {
      whole = whole.followed_by(part)
    }
  }

  whole == original(file, 0, size)
}

fn watch_one_second(edit house: House, household: Household) {
  before = copy house
  house.tick()
  minute = before.now % day / 60
  for number, child in household.children() {
    device = house.devices[number]
    expect bytes_stored(device) <= child.free_bytes()
    if child.wakes <= minute < child.sleeps() { continue }
    expect device.shelf.slots == before.devices[number].shelf.slots
    expect house.tally.traffic[number].fetched == before.tally.traffic[number].fetched
    expect house.network.in_flight.all(packet => {
      packet.message.from != number or before.network.in_flight.has(packet)
    })
  }

  // A carrier never lets go of the last copy of a piece.
  for piece in 0..house.devices[0].shelf.slots.size {
    if before.devices.any(device => device.shelf.has(piece)) {
      expect house.devices.any(device => device.shelf.has(piece))
    }
  }

  for delivery in house.tally.deliveries {
    if delivery.progress is :no_room { continue }
    size = household.file_bytes(delivery.file)
    expect has_whole_file(house.devices[delivery.device], delivery.file, size)
      == (delivery.progress is :ready(_))
  }

  expect house.meter.sum() - before.meter.sum() <= 2 * megabyte
  expect house.meter.all(bytes => bytes <= household.allowed_bytes())
}

test "whatever fails, the rules hold and every file that fits gets ready" (household: Household) {
  set_time_limit(120s)
  var house = household.start()
  while house.tally.is_waiting() and house.now < 40 * day {
    if house.now % day < 33 * 60 { watch_one_second(edit house, household) } else { house.tick() }
  }

  expect not house.tally.is_waiting()
  expect house.meter.sum() == house.tally.traffic.sum(traffic => traffic.fetched)
}
