// Ways to run a house, and when a run ends. Each rule's own tests are in rules/.
import ./helpers { clock, megabyte, window }
import ./hours { hour, minute }
import ./plan { parse }
import ./tally { Progress }

// The line brings in a megabyte a second.
pub fn run(lines: Str, days: Size = 3, trouble: Trouble = Trouble {}) -> House {
  simulate_plan(parse("internet 8Mbit\n{lines}"), trouble, days, _ => {})
}

// Pieces are 50 MB whatever the allowance and the wifi, as they are in a download of 100 GB.
pub fn run_with_large_pieces(lines: Str, days: Size = 3) -> House {
  plan = parse("internet 8Mbit\n{lines}")
  var house = House.with_piece_sizes(plan, Trouble {}, plan.files.map(_ => FileSize(50 * megabyte)))
  while house.now < days * day and house.tally.is_waiting() { house.tick() }
  house
}

pub fn progress_in(house: House) -> List<Progress> {
  house.tally.deliveries.map(delivery => delivery.progress)
}

test "a device alone listens for ten seconds, and then fetches at the line's speed" {
  house = run("allowance 1GB\ndevice ada free 1GB hours 1:00-2:00\nfile game 120MB for ada")
  expect progress_in(house) == [:ready(hour + 129)]
  expect house.meter == [120 * megabyte] and house.tally.fetched_twice == 0
}

test "daily shutdowns don't stop a download on a small allowance" {
  plan = """
    allowance 20MB
    device ada free 1GB hours 19:00-19:10
    file game 50MB for ada
    close ada day 1 19:05 until day 1 19:06
    close ada day 2 19:05 until day 2 19:06
    """
  house = run(plan)
  expect not house.tally.is_waiting() and house.tally.shutdowns == 2
  expect house.meter == [20 * megabyte, 20 * megabyte, 10 * megabyte]
}

test "a file that doesn't fit isn't fetched, and one that's unfinished isn't ready" {
  plan = """
    allowance 99MB
    device ada free 100MB hours 0:00-0:05
    file huge 101MB for ada
    file game 100MB for ada
    """
  house = run(plan, days: 1)
  expect progress_in(house) == [:no_room, :waiting(50 * megabyte)]
  expect house.meter == [99 * megabyte]
}

test "if no device keeps a file, the run ends at once, whatever the allowance" {
  allowance = each("0B", "1B", "1GB")
  plan = """
    allowance {allowance}
    device ada free 1GB hours always
    device ben free 1GB hours 7:00-8:00
    file huge 2GB for ada
    """
  house = run(plan)
  expect progress_in(house) == [:no_room] and house.now == 0
}

test "devices that are never on together each fetch the file" {
  plan = """
    allowance 1GB
    device ada free 1GB hours 0:00-0:05
    device ben free 1GB hours 0:10-0:15
    file game 120MB for ada ben
    """
  house = run(plan)
  expect house.meter == [240 * megabyte] and house.tally.fetched_twice == 120 * megabyte
}

test "three devices split a file evenly, and fetch nothing twice" {
  plan = """
    allowance 3GB
    device ada free 1GB hours 0:00-1:00
    device ben free 1GB hours 0:00-1:00
    device cleo free 1GB hours 0:00-1:00
    file game 600MB for ada ben cleo
    """
  house = run(plan)
  expect house.tally.traffic.all(traffic => traffic.fetched == 200 * megabyte)
  expect progress_in(house).all(progress => progress is :ready(time) and time < 660)
}

test "devices that choose the same piece settle it before either fetches a byte" {
  plan = """
    allowance 3GB
    device ada free 1GB hours 0:00-1:00
    device ben free 1GB hours 0:00-1:00
    file first 10MB for ada ben
    file second 10MB for ada ben
    """
  house = run(plan)
  expect not house.tally.is_waiting() and house.meter == [20 * megabyte]
}

test "a device waits for a holder who is due back before its own bedtime" {
  start = each(0, 11 * hour + 20 * minute, 19 * hour)
  plan = """
    allowance 3GB
    device ada free 1GB hours {window(start, 0, 20)} {window(start, 35, 45)}
    device ben free 1GB hours {window(start, 19, 45)}
    wifi 40Mbit
    file game 900MB for ada ben
    """
  house = run(plan)
  expect not house.tally.is_waiting() and house.meter == [900 * megabyte]
  expect progress_in(house)[1] is :ready(time) and time > start + 35 * minute
}

test "a device fetches a piece again if it's never on for long enough to copy it" {
  plan = """
    allowance 1GB
    wifi 1Mbit
    device ada free 1GB hours 19:00-19:02
    device desktop free 1GB hours 18:00-20:00
    file game 50MB for ada desktop
    """
  house = run_with_large_pieces(plan)
  expect not house.tally.is_waiting() and house.meter == [100 * megabyte]
}

test "a holder that's never on for long enough doesn't make another drop its unfinished piece" {
  plan = """
    allowance 40MB
    wifi 1Mbit
    device ada free 1GB hours 19:00-19:02
    device ben free 1GB hours 18:00-20:00
    file game 50MB for ada ben
    close ben day 1 0:00 until day 4 0:00
    """
  house = run_with_large_pieces(plan, days: 10)
  expect not house.tally.is_waiting() and house.meter.sum() == 100 * megabyte
}

test "when a laptop closes for good, the other takes over, and fetches its pieces again last" {
  plan = """
    allowance 2GB
    device ada free 1GB hours 0:00-1:00
    device ben free 1GB hours 0:00-1:00
    file game 400MB for ada ben
    close ada day 1 0:03
    """
  house = run(plan, days: 1)

  // Ada had passed on her first piece. Ben waits a quarter of an hour for her unfinished one.
  expect progress_in(house)[0] == :waiting(100 * megabyte)
  expect progress_in(house)[1] is :ready(time) and 18 * 60 < time < 20 * 60
  expect house.tally.fetched_twice == house.tally.traffic[0].fetched - 50 * megabyte
  expect house.tally.shutdowns == 1
}

test "a file that fits nowhere doesn't stop another from getting ready" {
  plan = """
    allowance 20MB
    device ada free 1GB hours 19:00-19:10
    file game 50MB for ada
    file archive 100GB for ada
    close ada day 1 19:05 until day 1 19:06
    close ada day 2 19:05 until day 2 19:06
    """
  house = run(plan)
  expect progress_in(house) is [:ready(_), :no_room] and house.tally.fetched_twice == 0
}

test "a laptop that's closed when its hours begin keeps its unfinished piece" {
  plan = """
    allowance 1GB
    device ada free 1GB hours 16:00-16:02
    file game 130MB for ada
    close ada day 2 16:00 until day 2 16:01
    """
  house = run(plan)
  expect house.meter == [110 * megabyte, 20 * megabyte] and house.tally.shutdowns == 0
}

test "bystanders don't make the pieces smaller" {
  plan = """
    allowance 40MB
    device mum free 1GB hours 6:00-7:30
    device ada free 1GB hours 15:00-20:00
    device ben free 0B hours 15:00-20:00
    file game 50MB for ada
    """
  house = run(plan, days: 0)
  expect house.devices[1].shelf.slots.map(slot => slot.piece.size / megabyte) == [20, 20, 10]
}

test "piece size goes by the week's smallest equal part" {
  plan = """
    start mon
    allowance 40MB
    device ada free 1GB hours mon-sat 15:00-20:00
    device ben free 0B hours sat 15:00-20:00
    file game 50MB for ada
    """
  house = run(plan, days: 0)
  expect house.devices[0].shelf.slots.map(slot => slot.piece.size / megabyte) == [20, 20, 10]
}

test "frequent shutdowns don't stop a download beside a stream that leaves almost nothing" {
  plan = """
    allowance 100GB
    stream 7.99Mbit hours 15:00-22:00
    device ada free 1GB hours 16:00-19:00
    file game 20MB for ada
    """
  expect not run(plan, 10, Trouble { shutdowns: 25 }).tally.is_waiting()
}

// Whether the first child's file gets ready in 30 days, if each device shuts down about once an
// hour.
fn is_ready_despite_shutdowns(plan: Str) -> Bool {
  var house = House(parse(plan), Trouble { shutdowns: 24 })
  while house.now < 30 * day and progress_in(house)[0] is :waiting(_) { house.tick() }
  progress_in(house)[0] is :ready(_)
}

test "an album gets ready beside a stream that leaves almost nothing, with or without a huge game" {
  set_time_limit(120s)
  expect is_ready_despite_shutdowns("""
    allowance 100GB
    internet 8Mbit
    stream 7.99Mbit hours 15:00-22:00
    device ada free 1GB hours 16:00-19:00
    device ben free 200GB hours 7:00-12:00
    file album 100MB for ada
    {each("", "file game 100GB for ben")}
    """)
}

test "a game gets ready beside another device's archive, whichever is listed first" {
  set_time_limit(120s)
  (game, archive) = ("file game 5GB for ada", "file archive 20TB for nas")
  expect is_ready_despite_shutdowns("""
    {each("allowance 100GB\ninternet 2Mbit", "allowance 1GB\ninternet 20Mbit")}
    device ada free 100GB hours 16:00-18:00
    device nas free 20TB hours always
    {each("{game}\n{archive}", "{archive}\n{game}")}
    """)
}
