// Generated households, with an onlooker who checks the rules as they run. It works out bedtimes,
// closed lids, room and contents from the generated numbers, and not with the devices' code.
import ./device { Device }
import ./helpers { Chance, Span, megabyte }
import ./hours { Time, day, hour, minute }
import ./house { House, Trouble }
import ./network { Faults }
import ./payload { original }
import ./plan { parse }

// Every stay falls in the half hour after one of these times, so that stays often overlap.
table PartOfDay | begins: Int {
  midnight      | 0
  late          | 23 * hour + 50 * minute
  evening       | 19 * hour
  noon          | 11 * hour + 50 * minute
}

const busy_time = 33 * minute

type Minutes = Int where 0 <= it < 15
type Megabytes = Int where 1 <= it <= 120

data Stay { wakes: Minutes, extra: Minutes }

// A first stay is in the household's usual part of the day.
type Schedule = once(Stay) | twice(Stay, PartOfDay, Stay) | always

// A laptop that's away for days goes missing.
type Away = overnight | briefly | for_days

data Lid { closes: Minutes, away: Away }
data Child { schedule: Schedule, clutter: u8, wants: [Bool; 2], lid: Lid? }

data Household {
  usual: PartOfDay,
  first: Child,
  others: [Child?; 3],
  sizes: [Megabytes; 2],
  allowance: Megabytes,
  // A tight allowance is at most 50 MB, which is one piece of the usual size.
  is_tight: Bool,
  drop: Chance<60>,
  repeat: Chance<60>,
  damage: Chance<60>,
  delay: Chance<60>,
  shutdowns: u8,
  seed: u8,
}

fn Stay.span(self, part: PartOfDay) -> Span {
  from = part.begins + @wakes * minute
  Span { from, until: from + (3 + @extra) * minute }
}

fn Lid.span(self, part: PartOfDay) -> Span {
  from = part.begins + @closes * minute
  until = match @away {
    :overnight => part.begins + day
    :briefly => from + 2 * minute
    :for_days => part.begins + 3 * day
  }

  Span { from, until }
}

fn Child.stays(self, usual: PartOfDay) -> List<Span> {
  match @schedule {
    :once(stay) => [stay.span(usual)]
    :twice(stay, part, other) => [stay.span(usual), other.span(part)]
    :always => [Span { from: 0, until: day }]
  }
}

fn Child.is_allowed_on(self, usual: PartOfDay, now: Int) -> Bool {
  @stays(usual).any(stay => {
    stay.from <= now % day < stay.until or stay.from <= now % day + day < stay.until
  })
}

fn Child.is_closed(self, usual: PartOfDay, now: Int) -> Bool {
  @lid is some(lid) and lid.span(usual).covers(now)
}

// Generated numbers tend to be small, and that should mean several pieces with room to spare.
fn Child.free_bytes(self) -> Int { 3 * (255 - Int(@clutter)) * megabyte }

fn Household.file_bytes(self, file: Size) -> Int {
  (51 + 2 * @sizes[file]) * megabyte / if @is_tight { 5 } else { 1 }
}

fn Household.children(self) -> List<Child> {
  [Child { ..@first, wants: [true, true] }] + @others.filter_map(child => child)
}

fn Household.allowed_bytes(self) -> Int {
  megabyte * if @is_tight { 20 + @allowance / 4 } else { 100 + 4 * @allowance }
}

fn Child.hours_text(self, usual: PartOfDay) -> Text {
  if @schedule is :always { return "always" }
  @stays(usual).map(stay => stay.window()).join(" ")
}

fn Household.start(self, last_line: Str = "") -> House {
  var text = "allowance {@allowed_bytes()}B\ninternet 16Mbit\n"
  var wanted_by = ["", ""].map(names => copy names)
  for number, child in @children() {
    text += "device d{number} free {child.free_bytes()}B hours {child.hours_text(@usual)}\n"
    if child.lid is some(lid) { text += lid.span(@usual).close_line("d{number}") }
    for file, is_wanted in child.wants {
      if is_wanted { wanted_by[file] += " d{number}" }
    }
  }

  for file, names in wanted_by { text += "file f{file} {@file_bytes(file)}B for{names}\n" }
  network = Faults { drop: @drop, repeat: @repeat, damage: @damage / 3, delay: @delay / 3 }
  House(parse(text + last_line), Trouble { seed: @seed, network, shutdowns: Int(@shutdowns) / 10 })
}

// The onlooker looks every second while any stay may be under way. Between those times, when only
// a device that's always on may work, it looks every ten minutes.
fn Household.seconds_to_next_look(self, now: Int) -> Int {
  parts = [@usual] + @children().filter_map(child => {
    if child.schedule is :twice(_, part, _) { part } else { none }
  })

  if parts.any(part => (now - part.begins).floor_mod(day) < busy_time) { return 1 }
  10 * minute - now % (10 * minute)
}

fn bytes_stored(device: Device) -> Int {
  device.shelf.slots.sum(slot => match slot.contents {
    :empty => 0
    :partial(payload) | :checked(payload) => payload.size
  })
}

fn has_whole_file(device: Device, file: Size, size: Size) -> Bool {
  var whole = original(file, 0, 0)
  for slot in device.shelf.slots {
    if slot.piece.file == file and slot.contents is :checked(part) {
      whole = whole.followed_by(part)
    }
  }

  whole == original(file, 0, size)
}

fn expect_no_traffic(before: House, after: House, number: Size) {
  expect after.tally.traffic[number].fetched == before.tally.traffic[number].fetched
  expect after.tally.traffic[number].received == before.tally.traffic[number].received
  expect after.network.in_flight.all(packet => {
    packet.message.from != number or before.network.in_flight.has(packet)
  })
}

// Whether the device has been off since `start`. Only the simulation knows of random shutdowns.
fn is_off(household: Household, number: Size, start: Time, house: House) -> Bool {
  child = household.children()[number]
  if house.now == start + 1 and not house.power.is_on(number, start) { return true }
  child.is_closed(household.usual, start) and child.is_closed(household.usual, house.now - 1)
}

// The device was working a second ago, or is just starting to.
fn has_work_to_lose(household: Household, number: Size, house: House) -> Bool {
  child = household.children()[number]
  [max(house.now - 1, 0), house.now].any(time => {
    child.is_allowed_on(household.usual, time) and house.power.is_on(number, time)
  })
}

fn expect_rules_kept(household: Household, before: House, after: House) {
  var shutdowns = before.tally.shutdowns
  for number, child in household.children() {
    var untouched = copy before.devices[number]
    expect bytes_stored(after.devices[number]) <= child.free_bytes()
    if not child.is_allowed_on(household.usual, before.now) {
      expect after.devices[number] == untouched
      expect_no_traffic(before, after, number)
    } else if is_off(household, number, before.now, after) {
      // It loses its unfinished work as it goes off, unless it was asleep then.
      if has_work_to_lose(household, number, before) {
        untouched.lose_power()
        shutdowns += 1
      }

      expect after.devices[number] == untouched
      expect_no_traffic(before, after, number)
    }
  }

  if after.now == before.now + 1 { expect after.tally.shutdowns == shutdowns }

  for delivery in after.tally.deliveries {
    if delivery.progress is :no_room { continue }
    size = household.file_bytes(delivery.file)
    expect has_whole_file(after.devices[delivery.device], delivery.file, size)
      == (delivery.progress is :ready(_))
  }

  expect after.meter.sum() - before.meter.sum() <= 2 * megabyte * (after.now - before.now)
  expect after.meter.all(bytes => bytes <= household.allowed_bytes())
}

// When a message last reached each device from each other, as seen on the network.
data Contacts { heard_at: [[Int; 4]; 4] = [[0; 4]; 4] }

fn Contacts.tick(edit self, edit house: House) {
  now = house.now
  arriving = house.network.in_flight
    .filter(packet => packet.due <= now)
    .map(packet => (packet.message.to, packet.message.from))
  house.tick()
  for (to, from) in arriving {
    if house.plan.devices[to].hours.is_awake(now) and house.power.is_on(to, now) {
      @heard_at[to][from] = now
    }
  }
}

fn Child.meets(self, other: Child, usual: PartOfDay) -> Bool {
  (@stays(usual) + other.stays(usual)).any(
    stay => @is_allowed_on(usual, stay.from) and other.is_allowed_on(usual, stay.from)
  )
}

// A carrier lets go of a piece only if each child who lacks it, and could get it from that carrier,
// is missing. It lets go of a last copy only if there's such a child.
fn expect_pieces_kept(household: Household, contacts: Contacts, before: House, after: House) {
  children = household.children()
  for carrier, device in before.devices {
    for piece, slot in device.shelf.slots {
      if not device.shelf.has(piece) or after.devices[carrier].shelf.has(piece) { continue }
      lacking = after.tally.deliveries.filter(delivery => {
        delivery.file == slot.piece.file
          and delivery.progress is not :no_room
          and not after.devices[delivery.device].shelf.has(piece)
          and children[delivery.device].meets(children[carrier], household.usual)
      })

      expect not slot.is_own
      expect lacking.all(delivery => after.now > contacts.heard_at[carrier][delivery.device] + day)
      expect lacking.size > 0 or after.devices.any(other => other.shelf.has(piece))
    }
  }
}

fn watch(household: Household) {
  var house = household.start(), contacts = Contacts {}
  while house.tally.is_waiting() and house.now < 40 * day {
    (before, contacts_before) = (copy house, copy contacts)
    for _ in 0..household.seconds_to_next_look(house.now) { contacts.tick(edit house) }
    expect_rules_kept(household, before, house)
    expect_pieces_kept(household, contacts_before, before, house)
  }

  expect not house.tally.is_waiting()
  expect house.meter.sum() == house.tally.traffic.sum(traffic => traffic.fetched)
}

test "whatever fails, the rules hold and every file that fits gets ready" (household: Household) {
  set_time_limit(120s)
  watch(household)
}

test "a house with every kind of device keeps the rules, in each part of the day" {
  set_time_limit(120s)
  (early, long) = (Stay { wakes: 0, extra: 2 }, Stay { wakes: 4, extra: 14 })
  child = Child { schedule: :once(long), clutter: 0, wants: [true, true], lid: none }
  watch(Household {
    usual: each(PartOfDay.all),
    first: Child { ..child, lid: Lid { closes: 5, away: :briefly } },
    others: [
      Child { ..child, schedule: :twice(early, :evening, long) },
      Child { ..child, schedule: :once(early), lid: Lid { closes: 1, away: :overnight } },
      Child { schedule: :always, clutter: 220, wants: [false, false], lid: none },
    ],
    sizes: [120, 60],
    allowance: 120,
    is_tight: each(false, true),
    drop: 20,
    repeat: 20,
    damage: 20,
    delay: 9,
    shutdowns: 60,
    seed: 1,
  })
}

type Room = Int where 17 <= it <= 50

test "a laptop that's away for days gets its files, after a small desktop has made room" (
  household: Household,
  stay: Stay,
  closes: Minutes,
  room: Room,
) {
  set_time_limit(120s)
  lid = Lid { closes, away: :for_days }
  laptop = Child { schedule: :once(stay), clutter: 0, wants: [true, false], lid }
  clutter = u8(255 - if household.is_tight { room / 5 } else { room })
  desktop = Child { schedule: :always, clutter, wants: [false, false], lid: none }
  watch(Household { ..household, others: [laptop, desktop, household.others[0]] })
}

// No device has as much as a gigabyte free.
type Gigabytes = Int where 1 <= it < 100_000

test "a file that fits nowhere changes nothing for the others" (
  household: Household,
  size: Gigabytes,
) {
  set_time_limit(120s)
  var without = household.start(), beside = household.start("file huge {size}GB for d0")
  while without.tally.is_waiting() and without.now < day {
    without.tick()
    beside.tick()
  }

  expect beside.tally.deliveries.filter(delivery => delivery.file != 2) == without.tally.deliveries
  expect beside.tally.traffic == without.tally.traffic and beside.meter == without.meter
}
