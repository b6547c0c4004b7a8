// One device among three others, at any time of day. What it should ask for and send is worked out
// from the generated numbers, and not with the device's code.
import ./hours { Window, hour }
import ./payload { original }
import ./plan { DevicePlan, FilePlan }

type WholeHour = Int where 0 <= it < 24
type HoursLeft = Int where 1 <= it <= 23
type PieceNumber = Int where 0 <= it < 4

// `is_silent` means that it was last heard a minute ago.
data Other { hours_left: HoursLeft, has: [Bool; 4], asks: PieceNumber?, is_silent: Bool }

// The device wants pieces 0 and 1. The others want those, and also 2 and 3.
data Scene { starts: WholeHour, hours_left: HoursLeft, has: [Bool; 4], others: [Other; 3] }

fn Scene.now(self) -> Time { day + @starts * hour + 10 * minute }

fn Scene.device_plan(self, hours_left: HoursLeft) -> DevicePlan {
  window = Window { from: @starts * hour, until: (@starts + hours_left) % 24 * hour }
  DevicePlan { name: "", free: 4, hours: :daily([window]) }
}

fn report_of(other: Other, number: Size, sent_at: Time) -> Message {
  report = Report {
    sent_at,
    holds: copy other.has,
    asking: other.asks.map(piece => Ask { piece, source: 0 }),
    statement: Purse(number, [0, 0, 0, 0]).statement(),
  }

  Message { from: number, to: 0, body: :report(Frozen.of(report)) }
}

fn Scene.device(self) -> Device {
  devices = [@device_plan(@hours_left)] + @others.map(other => @device_plan(other.hours_left))
  files = [
    FilePlan { name: "ours", size: 2, wanted_by: [0, 1, 2, 3] },
    FilePlan { name: "theirs", size: 2, wanted_by: [1, 2, 3] },
  ]

  plan = Plan { allowance: 0, internet: 1, wifi: 1, devices, files: copy files }
  var device = Device(plan, Catalog([2, 2], 1), 0)
  for piece, is_held in @has {
    if is_held {
      _ = device.shelf.store(piece, original(piece / 2, piece % 2, 1))
    }
  }

  for is_silent in [true, false] {
    heard_at = @now() - if is_silent { minute } else { 0 }
    for at, other in @others {
      if other.is_silent == is_silent {
        _ = device.hear(heard_at, report_of(other, at + 1, heard_at))
      }
    }
  }

  device
}

fn Scene.holders(self, piece: Size) -> List<Other> {
  @others.filter(other => not other.is_silent and other.has[piece])
}

fn Scene.is_missing_somewhere(self, piece: Size) -> Bool {
  @others.any(other => not other.has[piece])
}

// How soon the piece goes out of reach, and then how rare it is. It's none if the device wouldn't
// ask for it: it only rescues a piece that someone lacks, from holders that all sleep before it.
fn Scene.urgency(self, piece: Size) -> (Int, Int)? {
  holders = @holders(piece)
  hours_left = try holders.map(holder => Int(holder.hours_left)).max()
  is_wanted = piece < 2 or (@is_missing_somewhere(piece) and hours_left < @hours_left)
  if is_wanted and not @has[piece] { (hours_left, holders.size) } else { none }
}

// What the device asks for in the reports that it sends now.
fn ask_of(edit device: Device, now: Time) -> Ask? {
  :report(report) = device.act(now)[0].body else panic("reports come first")
  report.asking
}

test "a device asks for the piece that goes out of reach soonest" (scene: Scene) {
  var device = scene.device()
  asking = ask_of(edit device, scene.now())
  most_urgent = [0, 1, 2, 3].filter_map(piece => scene.urgency(piece)).min()
  expect (asking is none) == (most_urgent is none)
  if asking is some(ask) {
    source = scene.others[ask.source - 1]
    expect scene.urgency(ask.piece) == most_urgent
    expect scene.holders(ask.piece).has(source) and source.hours_left == most_urgent?.0
  }
}

test "a device changes its request as soon as it hears of a more urgent piece" {
  early = Other { hours_left: 1, has: [false; 4], asks: none, is_silent: false }
  late = Other { ..early, hours_left: 2, has: [true, false, false, false] }
  scene = Scene { starts: 19, hours_left: 3, has: [false; 4], others: [early, late, late] }
  now = scene.now()
  var device = scene.device()
  expect ask_of(edit device, now)?.piece == 0
  expect device.act(now + 1).is_empty()

  _ = device.hear(
    now + 2,
    report_of(Other { ..early, has: [false, true, false, false] }, 1, now + 1),
  )
  expect ask_of(edit device, now + 2) == Ask { piece: 1, source: 1 }

  // An older report that arrives late doesn't undo that.
  _ = device.hear(now + 3, report_of(early, 1, now))
  for second in 3..7 { _ = device.act(now + second) }
  expect ask_of(edit device, now + 7) == Ask { piece: 1, source: 1 }
}

fn pieces_in(messages: [Message]) -> List<(Size, Size)> {
  messages.filter_map(message => {
    if message.body is :piece(piece, _) { (message.to, piece) } else { none }
  })
}

test "a device sends the rarest piece that it's asked for" (scene: Scene) {
  var device = scene.device()
  sent = pieces_in(device.act(scene.now()))
  requested = scene.others
    .filter(other => not other.is_silent)
    .filter_map(other => other.asks)
    .filter(piece => scene.has[piece] and (piece < 2 or scene.is_missing_somewhere(piece)))

  expect sent.map(((_, piece)) => scene.holders(piece).size).first()
    == requested.map(piece => scene.holders(piece).size).min()
  expect sent.size <= 1 and sent.all(((to, piece)) => scene.others[to - 1].asks == piece)
}

// Device 1 asks for piece 0, which device 3 has too. Device 2 asks for piece 1, which nobody has.
fn two_requests(starts: WholeHour, hours_left: HoursLeft) -> Scene {
  other = Other { hours_left: 2, has: [false; 4], asks: none, is_silent: false }
  others = [
    Other { ..other, asks: 0 },
    Other { ..other, asks: 1 },
    Other { ..other, has: [true, false, false, false] },
  ]

  Scene { starts, hours_left, has: [true, true, false, false], others }
}

test "the first to sleep waits for the next request for its own pieces, until the asker is done" {
  scene = two_requests(each(0, 11, 19, 23), hours_left: each(1, 2))
  var device = scene.device()
  expect pieces_in(device.act(scene.now())) == [(2, 1)]
  expect pieces_in(device.act(scene.now() + 1)).is_empty()

  done = Other { ..scene.others[1], has: [false, true, false, false], asks: none }
  _ = device.hear(scene.now() + 2, report_of(done, 2, scene.now() + 1))
  expect pieces_in(device.act(scene.now() + 2)) == [(1, 0)]
}

test "a device that stays up later doesn't wait" {
  scene = two_requests(each(0, 11, 19, 23), hours_left: 3)
  var device = scene.device()
  expect pieces_in(device.act(scene.now())) == [(2, 1)]
  expect pieces_in(device.act(scene.now() + 1)) == [(1, 0)]
}

// Device 0 can carry two pieces for device 1, and device 2 needs neither.
fn carrier() -> Device {
  devices = List.filled(3, DevicePlan { name: "", free: 2, hours: :always })
  file = FilePlan { name: "", size: 2, wanted_by: [1] }
  plan = Plan { allowance: 0, internet: 1, wifi: 1, devices, files: [file] }
  Device(plan, Catalog([2], 1), 0)
}

fn copy_of(piece: Size, from: Size) -> Message {
  Message { from, to: 0, body: :piece(piece, original(0, piece, 1)) }
}

test "a copy isn't kept if the one who needs it has gone missing by the time it arrives" {
  var device = carrier()
  _ = device.act(day - 2)
  expect device.hear(day - 1, copy_of(0, from: 2)) == :stored
  expect device.hear(day, copy_of(1, from: 2)) == :unwanted
}

fn empty_report(sent_at: Time) -> Message {
  report = Report { sent_at, holds: [false, false], statement: Purse(1, [0, 0, 0]).statement() }
  Message { from: 1, to: 0, body: :report(Frozen.of(report)) }
}

test "any message starts the 24 hours again, even a piece or a report that was overtaken" {
  var device = carrier()
  _ = device.hear(hour, empty_report(hour - 1))
  _ = device.hear(2 * hour, each(empty_report(2 * hour - 1), empty_report(0), copy_of(0, from: 1)))
  expect not device.peer(1).is_missing(26 * hour - 1) and device.peer(1).is_missing(26 * hour)
}
