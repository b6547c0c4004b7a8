import ./hours { hour }
import ./plan { parse }
import ./tally { Progress }

const megabyte = 1_000_000

// The line brings in a megabyte a second.
fn run(lines: Str, days: Size = 3, trouble: Trouble = Trouble {}) -> House {
  simulate_plan(parse("internet 8Mbit\n{lines}"), trouble, days)
}

fn House.progress(self) -> List<Progress> { @tally.deliveries.map(delivery => delivery.progress) }

test "a device alone fetches at the line's speed" {
  house = run("allowance 1GB\ndevice ada free 1GB hours 1:00-2:00\nfile game 120MB for ada")
  expect house.progress() == [:ready(hour + 119)]
  expect house.meter == [120 * megabyte] and house.tally.fetched_twice == 0
}

test "a download stops at bedtime, and goes on from the same byte" {
  house = run("allowance 1GB\ndevice ada free 1GB hours 0:00-0:01\nfile game 70MB for ada")
  expect house.meter == [60 * megabyte, 10 * megabyte]
}

test "an allowance smaller than a piece is used in full each day" {
  house = run("allowance 20MB\ndevice ada free 1GB hours 0:00-0:05\nfile game 50MB for ada")
  expect house.meter == [20 * megabyte, 20 * megabyte, 10 * megabyte]
  expect not house.tally.is_waiting()
}

test "a file that doesn't fit isn't fetched, and one that's unfinished isn't ready" {
  plan = """
    allowance 99MB
    device ada free 100MB hours 0:00-0:05
    file huge 101MB for ada
    file game 100MB for ada
    """
  house = run(plan, days: 1)
  expect house.progress() == [:no_room, :waiting(50 * megabyte)]
  expect house.meter == [99 * megabyte]
}

test "devices that are never on together each fetch the file" {
  plan = """
    allowance 1GB
    device ada free 1GB hours 0:00-0:05
    device ben free 1GB hours 0:10-0:15
    file game 120MB for ada ben
    """
  house = run(plan)
  expect house.meter == [240 * megabyte] and house.tally.fetched_twice == 120 * megabyte
}

test "a device that wakes later copies the file from one that has it" {
  plan = """
    allowance 1GB
    device ada free 1GB hours 0:00-0:30
    device ben free 1GB hours 0:10-0:30
    file game 300MB for ada ben
    """
  house = run(plan)
  expect not house.tally.is_waiting()
  expect house.tally.traffic[1].received >= 250 * megabyte
}
