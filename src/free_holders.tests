// Generated households in which nothing fails, and several devices may have what a child needs. The
// onlooker goes by the disks and the bytes that are sent, and not by what the devices report.
import ./copies { Count, Digits, File, Wifi, Zeros }
import ./device { copy_under_way }
import ./hours { hour }
import ./house { House }

type Minutes = Int where 0 <= it <= 3
type Bedtime = Int where 0 <= it <= 5

// One that isn't late has an hour's start, in which it gets its files.
data Laptop { wants: [Bool; 3], late_by: Minutes?, bedtime: Bedtime, has_room: Bool }

// Bedtimes may tie, and the earlier ones come in the middle of the copying.
fn Laptop.hours(self) -> Text {
  wakes = if @late_by is some(minutes) { "1:0{minutes}" } else { "0:00" }
  "{wakes}-{["23:00", "22:00", "21:00", "20:00", "1:20", "1:05"][@bedtime]}"
}

data Sent { from: Size, to: Size, piece: Size, bytes: Int }

// The pieces that were finished in the last second, and as much as has been sent of the others.
fn House.copies(self) -> List<Sent> {
  finished = @network.in_flight.filter_map(packet => {
    :piece(piece, payload) = packet.message.body else return none
    Sent { from: packet.message.from, to: packet.message.to, piece, bytes: payload.size }
  })

  finished + @devices.filter_map(sender => {
    (to, piece, bytes) = try copy_under_way(sender)
    Sent { from: sender.me, to, piece, bytes }
  })
}

fn House.has(self, device: Size, piece: Size) -> Bool { @devices[device].shelf.has(piece) }

fn House.time_left(self, device: Size) -> Int { @devices[device].hours.time_left(@now) }

// The most that one could send the other before either sleeps.
fn House.capacity(self, from: Size, to: Size) -> Int {
  min(@time_left(from), @time_left(to)) * @plan.wifi
}

// Runs for a second, and returns what was sent in it. A copy that can come to nothing doesn't
// count.
fn House.watch_a_second(edit self) -> List<Sent> {
  before = @copies()
  @tick()
  @copies().filter_map(sent => {
    Sent { from, to, piece, bytes } = sent
    bytes_left = @devices[to].shelf.slots[piece].piece.size - bytes
    if @has(to, piece) or not @has(from, piece) or bytes_left > @capacity(from, to) { return none }
    earlier = before.first_where(other => Sent { ..other, bytes } == sent and other.bytes < bytes)
    Sent { ..sent, bytes: bytes - (earlier?.bytes else 0) }
  })
}

// Of the devices that are on, the holder sleeps soonest and is the only one with the piece.
fn House.is_last_chance(self, holder: Size, piece: Size) -> Bool {
  every other in 0..@devices.size {
    other == holder
      or @time_left(other) == 0
      or (not @has(other, piece) and @time_left(other) >= @time_left(holder))
  }
}

// The longest that the holder has had any piece that the child lacks for its own files, and that
// there's time to ask for and send. `ages` has the seconds for each piece, or 0 if it isn't held.
fn House.time_on_offer(self, holder: Size, ages: [Int], child: Size) -> Int {
  largest = @capacity(holder, child) - 2 * @plan.wifi
  shelf = @devices[child].shelf
  var longest = 0
  for piece, slot in shelf.slots {
    if slot.is_own and not shelf.has(piece) and slot.piece.size <= largest {
      longest = max(longest, ages[piece])
    }
  }

  longest
}

// What the onlooker keeps track of, for each device.
data Holder {
  number: Size,
  ages: List<Int>,
  // Rule 3 has the first to sleep wait a moment for more requests for the pieces that only it has.
  holds_back_until: Int = 0,
  // How many seconds each child is behind the wifi, less 2%, since this holder was free to send it
  // a piece. A second in which a third device sends to that child adds nothing.
  waits: List<F64>,
}

fn Holder.note(edit self, house: House, traffic: [Sent]) {
  for piece, edit age in @ages {
    age = if house.has(@number, piece) { age + 1 } else { 0 }
  }

  given = traffic.filter(sent => sent.from == @number)
  if given.any(sent => house.is_last_chance(@number, sent.piece)) {
    @holds_back_until = house.now + 2
  }

  for child in 0..@waits.size {
    if given.any(sent => sent.to != child) {
      @waits[child] = 0.0
      continue
    }

    received = traffic.filter(sent => sent.to == child)
    is_excused = received.any(sent => sent.from != @number) or house.now < @holds_back_until
    lost = 1.0 - 1.02 * F64(received.sum(sent => sent.bytes)) / F64(house.plan.wifi)
    wait = @waits[child] + if is_excused { min(lost, 0.0) } else { lost }
    @waits[child] = wait.clamp(0.0, F64(house.time_on_offer(@number, @ages, child)))
  }
}

fn watch_for_waiting(edit house: House) {
  var holders = house.devices.map(device => Holder {
    number: device.me,
    ages: device.shelf.holdings.map(_ => 0),
    waits: house.devices.map(_ => 0.0),
  })

  while house.tally.is_waiting() and house.now < 2 * hour {
    traffic = house.watch_a_second()
    for edit holder in holders {
      holder.note(house, traffic)
      for wait in holder.waits { expect wait <= 15.0 }
    }
  }
}

fn expect_nobody_kept_waiting(wifi: Wifi, files: [File], laptops: [Laptop]) {
  var devices = "", wanted = files.map(file => (file, copy ""))
  for number, laptop in laptops {
    var free = 0
    for at, file in files {
      if laptop.wants[at] { wanted[at].1 += " d{number}" }
      if laptop.wants[at] or laptop.has_room { free += file.size(wifi) }
    }

    devices += "device d{number} free {free}B hours {laptop.hours()}\n"
  }

  wanted.retain(((_, names)) => not names.is_empty())
  if wanted.is_empty() { return }
  var house = copies.start(wifi, devices, wanted)
  watch_for_waiting(edit house)
}

test "no child waits for a piece that a device with nothing else to send could give" (
  wifi: Wifi,
  files: [File; 3],
  laptops: [Laptop; 4],
  more: [Laptop?; 3],
) {
  set_time_limit(120s)
  expect_nobody_kept_waiting(wifi, files, laptops + more.filter_map(laptop => laptop))
}

// Every sister has the film by the time that as many brothers come on. It returns their seconds.
fn time_for_brothers(wifi: Wifi, film: File, pairs: Size) -> Int {
  var devices = "", names = ""
  for pair in 0..pairs {
    devices += "device sister{pair} free 100TB hours 0:00-23:00\n"
    devices += "device brother{pair} free 100TB hours 1:00-23:00\n"
    names += " sister{pair} brother{pair}"
  }

  var house = copies.start(wifi, devices, [(film, names)])
  expect every pair in 0..pairs { house.devices[2 * pair].shelf.is_ready(0) }
  watch_for_waiting(edit house)
  house.now - hour
}

type Pairs = Int where 2 <= it <= 15
type FewPieces = Int where 1 <= it <= 6

test "children who ask together spread out among the holders" (
  wifi: Wifi,
  file: File,
  pieces: FewPieces,
  pairs: Pairs,
) {
  set_time_limit(120s)
  film = File { ..file, pieces }
  seconds = time_for_brothers(wifi, film, pairs)

  // While they sort themselves out, a brother's holder may have begun a piece for another.
  expect 100 * (seconds - 15) * wifi.speed() <= 102 * (film.size(wifi) + film.piece_size(wifi))
}

const slowest = Wifi { digits: 1, zeros: 0 }

fn file_of(pieces: Count, digits: Digits, zeros: Zeros) -> File {
  File { pieces, digits, zeros, shortened_by: 0 }
}

fn child_with(files: [Size], late_by: Minutes?, bedtime: Bedtime = 0) -> Laptop {
  Laptop { wants: [files.has(0), files.has(1), files.has(2)], late_by, bedtime, has_room: false }
}

fn carrier_with(files: [Size], late_by: Minutes?, bedtime: Bedtime = 0) -> Laptop {
  Laptop { ..child_with(files, late_by, bedtime), has_room: true }
}

test "children don't swap holders as the rarest piece changes" {
  film = File { pieces: 12, digits: 49, zeros: 3, shortened_by: 165 }
  seconds = time_for_brothers(slowest, film, pairs: 13)
  expect 100 * (seconds - 15) * slowest.speed() <= 102 * film.size(slowest)
}

test "a trickle of urgent pieces doesn't keep a child from a free holder" {
  expect_nobody_kept_waiting(
    slowest,
    [file_of(38, 1, 0), file_of(11, 1, 0)],
    [
      carrier_with([], 0),
      carrier_with([], 0, bedtime: 1),
      child_with([1], 1, bedtime: 2),
      child_with([0, 1], 1),
    ],
  )
  expect_nobody_kept_waiting(
    slowest,
    [file_of(3, 1, 0), file_of(30, 11, 2)],
    [carrier_with([], 0), child_with([1], 0), child_with([0, 1], 0), child_with([], none)],
  )
}

test "a child doesn't wait behind a copy that can't be finished by bedtime" {
  expect_nobody_kept_waiting(
    slowest,
    [file_of(2, 58, 3), file_of(1, 1, 0)],
    [
      child_with([0, 1], none, bedtime: 5),
      child_with([0], 3, bedtime: 5),
      child_with([0, 1], 3),
      child_with([], none),
    ],
  )
}

test "a child doesn't wait behind a copy of a piece that its sender has let go" {
  expect_nobody_kept_waiting(
    slowest,
    [file_of(9, 26, 3), file_of(1, 1, 0)],
    [
      child_with([], none),
      child_with([], none),
      carrier_with([], none, bedtime: 5),
      carrier_with([], 1),
      child_with([0, 1], 1),
    ],
  )
}

test "a child doesn't go back and forth between two holders that are often busy" {
  expect_nobody_kept_waiting(
    slowest,
    [file_of(18, 1, 0), file_of(4, 1, 0), file_of(13, 1, 0)],
    [carrier_with([], 0), carrier_with([1, 2], 0), child_with([0, 1], 1), child_with([1], 1)],
  )
}

test "a child that changes holders isn't dropped by both" {
  late = child_with([0, 1], 2)
  expect_nobody_kept_waiting(
    slowest,
    [file_of(1, 43, 2), file_of(1, 47, 2), file_of(2, 1, 0)],
    [
      child_with([0, 1], 0),
      child_with([], 0),
      child_with([2], 0),
      carrier_with([], none),
      late,
      late,
      late,
    ],
  )
}
