// One device among three others, at any time of day. What it should ask for and send is worked out
// from the generated numbers, and not with the device's code.
import ./helpers { WholeHour }
import ./hours { Window, hour, week }
import ./house { House, Trouble }
import ./payload { original }
import ./plan { DevicePlan, FilePlan, FileSize, parse }
import ./shares { WeekOfShares }
import ./weeks { DayOfWeek, Laptop, plan_lines }

const no_shares: WeekOfShares = [0; 7]

// A report from another device, which has these pieces and no allowance.
fn report_to(
  device: Device,
  from: Size,
  sent_at: Time,
  pieces: [Size] = [],
  asks: Size? = none,
  asks_for_help: Size? = none,
) -> Message {
  main = asks.map(piece => Request { pieces: [piece], source: device.me })
  help = asks_for_help.map(piece => Request { pieces: [piece], source: device.me })
  report = Report {
    sent_at,
    holds: List.filled_by(device.shelf.slots.size, piece => pieces.has(piece)),
    requests: Requests { main, help: if help is some(request) { [request] } else { [] } },
    statement: Purse(from, List.filled(device.peers.size + 1, no_shares)).statement(),
  }

  Message { from, to: device.me, body: :report(Frozen.of(report)) }
}

type HoursLeft = Int where 1 <= it <= 23
type PieceNumber = Int where 0 <= it < 4

// `is_silent` means that it was last heard a minute ago.
data Other { hours_left: HoursLeft, has: [Bool; 4], asks: PieceNumber?, is_silent: Bool }

// The device wants pieces 0 and 1. The others want those, and also 2 and 3.
data Scene { starts: WholeHour, hours_left: HoursLeft, has: [Bool; 4], others: [Other; 3] }

fn Scene.now(self) -> Time { day + @starts * hour + 10 * minute }

fn Scene.device_plan(self, hours_left: HoursLeft) -> DevicePlan {
  window = Window { from: @starts * hour, until: (@starts + hours_left) % 24 * hour }
  DevicePlan { name: "", free: 4, hours: :daily([window]) }
}

fn Other.pieces(self) -> List<Size> {
  List.filled_by(4, piece => Size(piece)).filter(piece => @has[piece])
}

fn Scene.device(self) -> Device {
  devices = [@device_plan(@hours_left)] + @others.map(other => @device_plan(other.hours_left))
  files = [
    FilePlan { name: "ours", size: 2, wanted_by: [0, 1, 2, 3] },
    FilePlan { name: "theirs", size: 2, wanted_by: [1, 2, 3] },
  ]

  plan = Plan { allowance: 0, internet: 1, wifi: 1, devices, files: copy files }
  var device = Device(plan, Catalog([2, 2], [1, 1]), 0)
  for piece, is_held in @has {
    if is_held {
      _ = device.shelf.store(piece, original(piece / 2, piece % 2, 1))
    }
  }

  for is_silent in [true, false] {
    heard_at = @now() - if is_silent { minute } else { 0 }
    for at, other in @others {
      if other.is_silent == is_silent {
        _ = device.hear(heard_at, report_to(device, at + 1, heard_at, other.pieces(), other.asks))
      }
    }
  }

  device
}

fn Scene.holders(self, piece: Size) -> List<Other> {
  @others.filter(other => not other.is_silent and other.has[piece])
}

fn Scene.another_lacks(self, piece: Size) -> Bool { @others.any(other => not other.has[piece]) }

// How soon the piece goes out of reach, and then how rare it is. It's none if the device wouldn't
// ask for it: it only rescues a piece that someone lacks, from holders that all sleep before it.
fn Scene.urgency(self, piece: Size) -> (Int, Int)? {
  holders = @holders(piece)
  hours_left = try holders.map(holder => Int(holder.hours_left)).max()
  is_wanted = piece < 2 or (@another_lacks(piece) and hours_left < @hours_left)
  if is_wanted and not @has[piece] { (hours_left, holders.size) } else { none }
}

// It's taken from the reports that the device sends now.
fn main_request_of(edit device: Device, now: Time) -> Request? {
  :report(report) = device.act(now)[0].body else panic("reports come first")
  report.requests.main
}

test "a device asks for the piece that goes out of reach soonest" (scene: Scene) {
  var device = scene.device()
  main = main_request_of(edit device, scene.now())
  most_urgent = [0, 1, 2, 3].filter_map(piece => scene.urgency(piece)).min()
  expect (main is none) == (most_urgent is none)
  if main is some(request) {
    source = scene.others[request.source - 1]
    expect scene.urgency(request.pieces[0]) == most_urgent
    for at, piece in request.pieces {
      urgency = scene.urgency(piece) else panic("it only asks for what it wants")
      expect scene.holders(piece).has(source) and source.hours_left == urgency.0
      expect [0, 1, 2, 3].all(other => {
        (scene.urgency(other) else urgency) >= urgency or request.pieces[..at].has(other)
      })
    }
  }
}

test "a device changes its request as soon as it hears of a more urgent piece" {
  early = Other { hours_left: 1, has: [false; 4], asks: none, is_silent: false }
  late = Other { ..early, hours_left: 2, has: [true, false, false, false] }
  scene = Scene { starts: 19, hours_left: 3, has: [false; 4], others: [early, late, late] }
  now = scene.now()
  var device = scene.device()
  expect main_request_of(edit device, now) == Request { pieces: [0], source: 2 }
  expect device.act(now + 1).is_empty()

  _ = device.hear(now + 2, report_to(device, from: 1, sent_at: now + 1, pieces: [1]))
  expect main_request_of(edit device, now + 2) == Request { pieces: [1], source: 1 }

  // An older report that arrives late doesn't undo that.
  _ = device.hear(now + 3, report_to(device, from: 1, sent_at: now))
  for second in 3..7 { _ = device.act(now + second) }
  expect main_request_of(edit device, now + 7) == Request { pieces: [1], source: 1 }
}

fn pieces_in(messages: [Message]) -> List<(Size, Size)> {
  messages.filter_map(message => {
    if message.body is :piece(piece, _) { (message.to, piece) } else { none }
  })
}

test "a device sends the rarest piece that it's asked for" (scene: Scene) {
  var device = scene.device()
  sent = pieces_in(device.act(scene.now()))
  requested = scene.others
    .filter(other => not other.is_silent)
    .filter_map(other => other.asks)
    .filter(piece => scene.has[piece] and (piece < 2 or scene.another_lacks(piece)))

  expect sent.map(((_, piece)) => scene.holders(piece).size).first()
    == requested.map(piece => scene.holders(piece).size).min()
  expect sent.size <= 1 and sent.all(((to, piece)) => scene.others[to - 1].asks == piece)
}

// Device 1 asks for piece 0, which device 3 has too. Device 2 asks for piece 1, which nobody has.
fn two_requests(starts: WholeHour, hours_left: HoursLeft) -> Scene {
  other = Other { hours_left: 2, has: [false; 4], asks: none, is_silent: false }
  others = [
    Other { ..other, asks: 0 },
    Other { ..other, asks: 1 },
    Other { ..other, has: [true, false, false, false] },
  ]

  Scene { starts, hours_left, has: [true, true, false, false], others }
}

test "the first to sleep waits for the next request for its own pieces, until the asker is done" {
  scene = two_requests(each(0, 11, 19, 23), hours_left: each(1, 2))
  var device = scene.device()
  expect pieces_in(device.act(scene.now())) == [(2, 1)]
  expect pieces_in(device.act(scene.now() + 1)).is_empty()

  done = report_to(device, from: 2, sent_at: scene.now() + 1, pieces: [1])
  _ = device.hear(scene.now() + 2, done)
  expect pieces_in(device.act(scene.now() + 2)) == [(1, 0)]
}

test "the first to sleep doesn't wait on a request for a piece that it doesn't have" {
  scene = Scene { ..two_requests(19, hours_left: 1), has: [true, false, false, false] }
  var device = scene.device()
  expect pieces_in(device.act(scene.now())) == [(1, 0)]
}

test "a device that stays up later doesn't wait" {
  scene = two_requests(each(0, 11, 19, 23), hours_left: 3)
  var device = scene.device()
  expect pieces_in(device.act(scene.now())) == [(2, 1)]
  expect pieces_in(device.act(scene.now() + 1)) == [(1, 0)]
}

test "a request for help waits for another's main request, unless nobody else has the piece" {
  scene = two_requests(19, hours_left: each(1, 3))
  (piece, first_served) = each((0, 1), (1, 2))
  var device = scene.device()
  device.peer(1).served_at = scene.now() - 1
  _ = device.hear(scene.now(), report_to(device, 2, scene.now(), asks_for_help: piece))
  expect pieces_in(device.act(scene.now())) == [(first_served, piece)]
}

// Device 0 can carry two pieces for device 1, and device 2 needs neither.
fn carrier() -> Device {
  devices = List.filled(3, DevicePlan { name: "", free: 2, hours: :always })
  file = FilePlan { name: "", size: 2, wanted_by: [1] }
  plan = Plan { allowance: 0, internet: 1, wifi: 1, devices, files: [file] }
  Device(plan, Catalog([2], [1]), 0)
}

fn copy_of(piece: Size, from: Size) -> Message {
  Message { from, to: 0, body: :piece(piece, original(0, piece, 1)) }
}

test "a copy isn't kept if the one who needs it has gone missing by the time it arrives" {
  var device = carrier()
  _ = device.act(day - 2)
  expect device.hear(day - 1, copy_of(0, from: 2)) == :stored
  expect device.hear(day, copy_of(1, from: 2)) == :unwanted
}

test "any message starts the 24 hours again, even a piece or a report that was overtaken" {
  var device = carrier()
  _ = device.hear(hour, report_to(device, from: 1, sent_at: hour - 1))
  newer = report_to(device, from: 1, sent_at: 2 * hour - 1)
  overtaken = report_to(device, from: 1, sent_at: 0)
  _ = device.hear(2 * hour, each(newer, overtaken, copy_of(0, from: 1)))
  expect not device.peer(1).is_missing(26 * hour - 1) and device.peer(1).is_missing(26 * hour)
}

// Device 0 is full of pieces for cleo (1), who's missing from the start of day 2. Ada (2) isn't,
// and needs the last piece. Each file is one piece.
fn full_carrier(carried: [FileSize], for_ada: FileSize, also_for_ada: Size? = none) -> Device {
  sizes = carried + [for_ada]
  var files = sizes.map(size => FilePlan { name: "", size, wanted_by: [1] })
  files[carried.size].wanted_by = [2]
  if also_for_ada is some(file) { files[file].wanted_by.push(2) }
  child = DevicePlan { name: "", free: sizes.sum(), hours: :always }
  devices = [DevicePlan { ..child, free: carried.sum() }, child, child]
  plan = Plan { allowance: 300, internet: 1, wifi: 100, devices, files }
  var device = Device(plan, Catalog(sizes, sizes), 0)
  for piece, size in carried { _ = device.shelf.store(piece, original(piece, 0, size)) }
  _ = device.hear(day - 20, report_to(device, from: 2, sent_at: day - 20))
  for now in day - 20..day { _ = device.act(now) }
  device
}

fn sent_by_ada(piece: Size, payload: Payload) -> Message {
  Message { from: 2, to: 0, body: :piece(piece, payload) }
}

type SmallSize = Int where 1 <= it <= 12

test "a carrier lets go of the fewest pieces that make room, or of none if no choice would" (
  sizes: [SmallSize; 5],
  incoming: SmallSize,
  shared: PieceNumber?,
) {
  size = 3 * incoming
  var device = full_carrier(sizes.map(small => FileSize(small)), size, shared)
  outcome = device.hear(day, sent_by_ada(5, original(5, 0, size)))
  gone = [0, 1, 2, 3, 4].filter(piece => not device.shelf.has(piece))

  // Each number stands for a choice of pieces.
  fewest = List
    .filled_by(32, bits => [0, 1, 2, 3, 4].filter(piece => (bits >> piece) % 2 == 1))
    .filter(choice => choice.all(piece => piece != shared))
    .filter(choice => choice.sum(piece => Int(sizes[piece])) >= size)
    .map(choice => choice.size)
    .min()
  expect gone.size == (fewest else 0) and gone.all(piece => piece != shared)
  expect outcome == if fewest is none { Outcome.unwanted } else { Outcome.stored }
}

test "of the pieces that would each make room, a carrier lets go of the smallest" {
  var device = full_carrier([9, 4, 2, 9], for_ada: 3)
  expect device.hear(day, sent_by_ada(4, original(4, 0, 3))) == :stored
  expect device.shelf.holdings == [true, false, true, true, true]
}

test "a carrier lets go of nothing for a damaged copy, or one that nobody needs" {
  var device = full_carrier([3], for_ada: 3)
  expect device.hear(day, sent_by_ada(1, original(1, 0, 3).damaged())) == :damaged
  _ = device.hear(day, report_to(device, from: 2, sent_at: day, pieces: [1]))
  expect device.hear(day, sent_by_ada(1, original(1, 0, 3))) == :unwanted
  expect device.shelf.has(0)
}

test "a carrier first uses room that it has just heard is free" {
  var device = full_carrier([3, 3], for_ada: 3, also_for_ada: 0)
  device.peer(1).report = Frozen.of(Report { sent_at: 0, holds: [true, false, false] })
  _ = device.hear(day, report_to(device, from: 2, sent_at: day, pieces: [0]))
  expect device.hear(day, sent_by_ada(2, original(2, 0, 3))) == :stored
  expect device.shelf.holdings == [false, true, true]
}

test "a carrier keeps a piece until the first byte of another comes, and its owner may be back" {
  is_back = each(false, true)
  var device = full_carrier([3], for_ada: 3)
  _ = device.hear(day, report_to(device, from: 2, sent_at: day))
  device.note_change()
  _ = device.act(day)
  expect device.fetch == 1 and device.shelf.has(0)

  if is_back {
    _ = device.hear(day + 1, report_to(device, from: 1, sent_at: day))
  }

  for now in day + 1..=day + notice_time { _ = device.act(now) }
  if device.pay_for_range(day + notice_time, 1) is some(range) {
    expect not is_back
    expect device.receive(day + notice_time, range, original(1, 0, 1)) == :unfinished
  }

  expect device.shelf.has(0) == is_back
}

// Runs two devices for two weeks with no message lost or late, and looks at them every second.
fn is_either_ever_missing(lines: Str) -> Bool {
  var house = House(parse("{lines}allowance 1GB\nfile game 10MB for d0"), Trouble {})
  while house.now <= 2 * week {
    if house.devices.any(device => device.peers[0].is_missing(house.now)) { return true }
    house.tick()
  }

  false
}

test "two devices take each other as missing only if they never meet" (
  start: DayOfWeek,
  ada: Laptop,
  ben: Laptop,
) {
  set_time_limit(120s)
  meet = any minutes in 0..week / minute {
    ada.is_allowed_on(start, minutes * minute) and ben.is_allowed_on(start, minutes * minute)
  }

  expect is_either_ever_missing(plan_lines(start, [ada, ben])) == not meet
}

test "a gap of whole days, or of a minute less, doesn't make a laptop missing" {
  set_time_limit(120s)
  hours =
    each("sat 23:59-24:00", "sat always", "mon-sat always", "sun 0:00-0:01", "sat,sun 7:00-7:01")
  lines = """
    start sun
    internet 8Mbit
    device d0 free 1GB hours {hours}
    device d1 free 1GB hours always

    """
  expect not is_either_ever_missing(lines)
}

// For onlookers: whom it's partway through sending a piece to, which piece, and how many bytes.
pub fn copy_under_way(device: Device) -> (Size, Size, Size)? {
  device.session.upload.map(upload => (upload.to, upload.piece, upload.bytes_sent))
}
