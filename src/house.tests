// Ways to run a house, and when a run ends. Each rule's own tests are in rules/.
import ./helpers { clock, megabyte, window }
import ./hours { hour, minute }
import ./plan { parse }
import ./tally { Progress }

// The line brings in a megabyte a second.
pub fn run(lines: Str, days: Size = 3, trouble: Trouble = Trouble {}) -> House {
  simulate_plan(parse("internet 8Mbit\n{lines}"), trouble, days, _ => {})
}

// Pieces are 50 MB whatever the allowance and the wifi, as they are in a download of 100 GB.
pub fn run_with_large_pieces(lines: Str, days: Size = 3) -> House {
  plan = parse("internet 8Mbit\n{lines}")
  var house = House.with_piece_sizes(plan, Trouble {}, plan.files.map(_ => FileSize(50 * megabyte)))
  while house.now < days * day and house.tally.is_waiting() { house.tick() }
  house
}

pub fn progress_in(house: House) -> List<Progress> {
  house.tally.deliveries.map(delivery => delivery.progress)
}

test "a device alone listens for ten seconds, and then fetches at the line's speed" {
  house = run("allowance 1GB\ndevice ada free 1GB hours 1:00-2:00\nfile game 120MB for ada")
  expect progress_in(house) == [:ready(hour + 129)]
  expect house.meter == [120 * megabyte] and house.tally.fetched_twice == 0
}

test "daily shutdowns don't stop a download on a small allowance" {
  plan = """
    allowance 20MB
    device ada free 1GB hours 19:00-19:10
    file game 50MB for ada
    close ada day 1 19:05 until day 1 19:06
    close ada day 2 19:05 until day 2 19:06
    """
  house = run(plan)
  expect not house.tally.is_waiting() and house.tally.shutdowns == 2
  expect house.meter == [20 * megabyte, 20 * megabyte, 10 * megabyte]
}

test "a file that doesn't fit isn't fetched, and one that's unfinished isn't ready" {
  plan = """
    allowance 99MB
    device ada free 100MB hours 0:00-0:05
    file huge 101MB for ada
    file game 100MB for ada
    """
  house = run(plan, days: 1)
  expect progress_in(house) == [:no_room, :waiting(50 * megabyte)]
  expect house.meter == [99 * megabyte]
}

test "if no device keeps a file, the run ends at once, whatever the allowance" {
  allowance = each("0B", "1B", "1GB")
  plan = """
    allowance {allowance}
    device ada free 1GB hours always
    device ben free 1GB hours 7:00-8:00
    file huge 2GB for ada
    """
  house = run(plan)
  expect progress_in(house) == [:no_room] and house.now == 0
}

test "devices that are never on together each fetch the file" {
  plan = """
    allowance 1GB
    device ada free 1GB hours 0:00-0:05
    device ben free 1GB hours 0:10-0:15
    file game 120MB for ada ben
    """
  house = run(plan)
  expect house.meter == [240 * megabyte] and house.tally.fetched_twice == 120 * megabyte
}

test "three devices split a file evenly, and fetch nothing twice" {
  plan = """
    allowance 3GB
    device ada free 1GB hours 0:00-1:00
    device ben free 1GB hours 0:00-1:00
    device cleo free 1GB hours 0:00-1:00
    file game 600MB for ada ben cleo
    """
  house = run(plan)
  expect house.tally.traffic.all(traffic => traffic.fetched == 200 * megabyte)
  expect progress_in(house).all(progress => progress is :ready(time) and time < 660)
}

test "devices that choose the same piece settle it before either fetches a byte" {
  plan = """
    allowance 3GB
    device ada free 1GB hours 0:00-1:00
    device ben free 1GB hours 0:00-1:00
    file first 10MB for ada ben
    file second 10MB for ada ben
    """
  house = run(plan)
  expect not house.tally.is_waiting() and house.meter == [20 * megabyte]
}

test "a device waits for a holder who is due back before its own bedtime" {
  start = each(0, 11 * hour + 20 * minute, 19 * hour)
  plan = """
    allowance 3GB
    device ada free 1GB hours {window(start, 0, 20)} {window(start, 35, 45)}
    device ben free 1GB hours {window(start, 19, 45)}
    wifi 40Mbit
    file game 900MB for ada ben
    """
  house = run(plan)
  expect not house.tally.is_waiting() and house.meter == [900 * megabyte]
  expect progress_in(house)[1] is :ready(time) and time > start + 35 * minute
}

test "a desktop rescues pieces from a laptop, for a child who comes on after it sleeps" {
  plan = """
    allowance 3GB
    device ada free 1GB hours 0:00-0:15
    device ben free 1GB hours 0:30-1:00
    device desktop free 1GB hours 0:05-1:00
    file game 500MB for ada ben
    """
  house = run(plan)
  expect not house.tally.is_waiting() and house.meter == [500 * megabyte]
  expect house.tally.traffic[1].received == 500 * megabyte
}

test "a desktop with little space fetches for a sleeping child, and reuses that space" {
  plan = """
    allowance 3GB
    device ada free 1GB hours 0:10-1:00
    device desktop free 100MB hours always
    file game 500MB for ada
    """
  var house = House(parse("internet 8Mbit\n{plan}"), Trouble {})
  while house.now < 600 { house.tick() }
  expect house.meter == [100 * megabyte]
  while house.now < 1800 { house.tick() }
  expect not house.tally.is_waiting() and house.meter == [500 * megabyte]
  expect house.tally.traffic[1].fetched > 100 * megabyte
  expect not house.devices[1].shelf.holdings.has(true)
}

test "nothing is fetched for a device that may have got it meanwhile" {
  plan = """
    allowance 3GB
    device ada free 1GB hours 0:00-0:01 0:30-0:50
    device ben free 1GB hours 0:00-0:20
    device cleo free 1GB hours 1:00-1:10
    file game 500MB for ben
    file note 1MB for cleo
    """
  house = run(plan)

  // In her first minute, ada gets half a piece for ben. He has to fetch that again, and she mustn't
  // finish it, or any other, when she comes back.
  expect house.tally.traffic[0].fetched == 24 * megabyte
  expect house.meter == [525 * megabyte]
}

test "a piece that takes days to fetch for another isn't started again each day" {
  plan = """
    allowance 20MB
    device ada free 1GB hours 19:05-19:15
    device desktop free 1GB hours 19:00-19:20
    file game 50MB for ada
    """
  house = run_with_large_pieces(plan, days: 10)

  // The desktop comes on first each day, and has to hear from ada before it goes on.
  expect not house.tally.is_waiting()
  expect house.meter == [20 * megabyte, 20 * megabyte, 10 * megabyte]
}

test "a device fetches a piece again if it's never on for long enough to copy it" {
  plan = """
    allowance 1GB
    wifi 1Mbit
    device ada free 1GB hours 19:00-19:02
    device desktop free 1GB hours 18:00-20:00
    file game 50MB for ada desktop
    """
  house = run_with_large_pieces(plan)
  expect not house.tally.is_waiting() and house.meter == [100 * megabyte]
}

test "a holder that's never on for long enough doesn't make another drop its unfinished piece" {
  plan = """
    allowance 40MB
    wifi 1Mbit
    device ada free 1GB hours 19:00-19:02
    device ben free 1GB hours 18:00-20:00
    file game 50MB for ada ben
    close ben day 1 0:00 until day 4 0:00
    """
  house = run_with_large_pieces(plan, days: 10)
  expect not house.tally.is_waiting() and house.meter.sum() == 100 * megabyte
}

test "a piece that was set aside is lost in a shutdown" {
  plan = """
    allowance 20MB
    device ada free 1GB hours 19:05-19:15
    device desktop free 1GB hours 19:00-19:20
    file game 50MB for ada
    close desktop day 2 19:01 until day 2 19:02
    """
  house = run_with_large_pieces(plan, days: 10)
  expect not house.tally.is_waiting() and house.tally.fetched_twice == 20 * megabyte
}

test "a piece that was set aside is let go once the child has it" {
  plan = """
    allowance 1GB
    device ada free 1GB hours 0:00-0:01 0:30-0:40
    device ben free 1GB hours 0:00-0:20 0:35-0:40
    file game 500MB for ben
    """
  var house = House(parse("internet 8Mbit\n{plan}"), Trouble {})
  while house.now < 35 * 60 { house.tick() }
  expect house.devices[0].shelf.partial(0).size == 24 * megabyte
  while house.now < 36 * 60 { house.tick() }
  expect house.devices[0].shelf.is_empty_at(0)
}

test "when a laptop closes for good, the other takes over, and fetches its pieces again last" {
  plan = """
    allowance 2GB
    device ada free 1GB hours 0:00-1:00
    device ben free 1GB hours 0:00-1:00
    file game 400MB for ada ben
    close ada day 1 0:03
    """
  house = run(plan, days: 1)

  // Ada had passed on her first piece. Ben waits a quarter of an hour for her unfinished one.
  expect progress_in(house)[0] == :waiting(100 * megabyte)
  expect progress_in(house)[1] is :ready(time) and 18 * 60 < time < 20 * 60
  expect house.tally.fetched_twice == house.tally.traffic[0].fetched - 50 * megabyte
  expect house.tally.shutdowns == 1
}

test "a file that fits nowhere doesn't stop another from getting ready" {
  plan = """
    allowance 20MB
    device ada free 1GB hours 19:00-19:10
    file game 50MB for ada
    file archive 100GB for ada
    close ada day 1 19:05 until day 1 19:06
    close ada day 2 19:05 until day 2 19:06
    """
  house = run(plan)
  expect progress_in(house) is [:ready(_), :no_room] and house.tally.fetched_twice == 0
}

test "a laptop that's closed when its hours begin keeps its unfinished piece" {
  plan = """
    allowance 1GB
    device ada free 1GB hours 16:00-16:02
    file game 130MB for ada
    close ada day 2 16:00 until day 2 16:01
    """
  house = run(plan)
  expect house.meter == [110 * megabyte, 20 * megabyte] and house.tally.shutdowns == 0
}

test "bystanders don't make the pieces smaller" {
  plan = """
    allowance 40MB
    device mum free 1GB hours 6:00-7:30
    device ada free 1GB hours 15:00-20:00
    device ben free 0B hours 15:00-20:00
    file game 50MB for ada
    """
  house = run(plan, days: 0)
  expect house.devices[1].shelf.slots.map(slot => slot.piece.size / megabyte) == [20, 20, 10]
}

test "a desktop stops in the middle of a piece, 24 hours after it last heard from the laptop" {
  plan = """
    allowance 1TB
    device cleo free 1TB hours 12:00-12:01
    device desktop free 1TB hours always
    file album 200GB for cleo
    close cleo day 2 0:00 until day 3 0:00
    """
  var house = House(parse("internet 8Mbit\n{plan}"), Trouble {})
  var last_heard = 0, last_fetched = 0
  while house.now < 2 * day + 12 * hour {
    if house.network.in_flight.any(packet => packet.message.from == 0) { last_heard = house.now }
    (now, fetched) = (house.now, house.tally.traffic[1].fetched)
    house.tick()
    if house.tally.traffic[1].fetched > fetched { last_fetched = now }
  }

  expect last_fetched == last_heard + day - 1
  expect house.devices[1].shelf.slots.any(slot => slot.contents is :partial(_))

  // It goes on as soon as it hears from her again.
  fetched = house.tally.traffic[1].fetched
  while house.now < 2 * day + 12 * hour + 5 { house.tick() }
  expect house.tally.traffic[1].fetched > fetched
}

test "a desktop doesn't rescue pieces that only a missing laptop needs" {
  (ada_opens, rescued) = each((1, 500 * megabyte), (2, 0))
  plan = """
    allowance 3GB
    device ada free 1GB hours 16:00-17:00
    device cleo free 1GB hours 18:00-19:00
    device desktop free 1GB hours 16:30-20:00
    file game 500MB for ada cleo
    close ada day 1 0:00 until day {ada_opens} 16:00
    close desktop day 1 0:00 until day {ada_opens} 16:00
    close cleo day 1 0:00
    """
  house = run(plan)
  expect progress_in(house) is [:ready(_), :waiting(0)] and house.meter.sum() == 500 * megabyte
  expect house.tally.traffic[2].received == rescued
}

test "a desktop goes on carrying between two children when the third is gone for good" {
  plan = """
    allowance 200MB
    device ada free 1GB hours 15:00-16:00
    device ben free 1GB hours 18:00-19:00
    device cleo free 1GB hours 16:00-20:00
    device desktop free 100MB hours always
    file game 400MB for ada ben cleo
    close cleo day 1 0:00
    """
  house = run(plan)

  // Cleo still holds her quarter of the allowance.
  expect progress_in(house) is [:ready(_), :ready(_), :waiting(0)]
  expect house.meter == [150 * megabyte, 150 * megabyte, 100 * megabyte]
  expect house.tally.fetched_twice == 0
}

test "a laptop that was missing gets its file, and what was let go counts as fetched twice" {
  plan = """
    allowance 9GB
    device ada free 1GB hours 15:00-16:00
    device cleo free 1GB hours 16:00-20:00
    device desktop free 300MB hours always
    file album 300MB for cleo
    file game 100MB for ada
    close ada day 1 15:01 until day 2 0:00
    close cleo day 1 0:00 until day 3 16:00
    """
  house = run(plan)

  // Ada loses 48 MB as she closes. On day 2, the desktop makes room for her two pieces.
  expect not house.tally.is_waiting()
  expect house.tally.fetched_twice == (48 + 100) * megabyte
}

test "piece size goes by the week's smallest equal part" {
  plan = """
    start mon
    allowance 40MB
    device ada free 1GB hours mon-sat 15:00-20:00
    device ben free 0B hours sat 15:00-20:00
    file game 50MB for ada
    """
  house = run(plan, days: 0)
  expect house.devices[0].shelf.slots.map(slot => slot.piece.size / megabyte) == [20, 20, 10]
}

test "frequent shutdowns don't stop a download beside a stream that leaves almost nothing" {
  plan = """
    allowance 100GB
    stream 7.99Mbit hours 15:00-22:00
    device ada free 1GB hours 16:00-19:00
    file game 20MB for ada
    """
  expect not run(plan, 10, Trouble { shutdowns: 25 }).tally.is_waiting()
}

// Whether the first child's file gets ready in 30 days, if each device shuts down about once an
// hour.
fn is_ready_despite_shutdowns(plan: Str) -> Bool {
  var house = House(parse(plan), Trouble { shutdowns: 24 })
  while house.now < 30 * day and progress_in(house)[0] is :waiting(_) { house.tick() }
  progress_in(house)[0] is :ready(_)
}

test "an album gets ready beside a stream that leaves almost nothing, with or without a huge game" {
  set_time_limit(120s)
  expect is_ready_despite_shutdowns("""
    allowance 100GB
    internet 8Mbit
    stream 7.99Mbit hours 15:00-22:00
    device ada free 1GB hours 16:00-19:00
    device ben free 200GB hours 7:00-12:00
    file album 100MB for ada
    {each("", "file game 100GB for ben")}
    """)
}

test "a game gets ready beside another device's archive, whichever is listed first" {
  set_time_limit(120s)
  (game, archive) = ("file game 5GB for ada", "file archive 20TB for nas")
  expect is_ready_despite_shutdowns("""
    {each("allowance 100GB\ninternet 2Mbit", "allowance 1GB\ninternet 20Mbit")}
    device ada free 100GB hours 16:00-18:00
    device nas free 20TB hours always
    {each("{game}\n{archive}", "{archive}\n{game}")}
    """)
}
