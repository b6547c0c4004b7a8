// Ways to run a house, and when a run ends. Each rule's own tests are in rules/.
import ./helpers { megabyte }
import ./plan { parse }
import ./tally { Progress }

// The line brings in a megabyte a second.
pub fn run(lines: Str, days: Size = 3, trouble: Trouble = Trouble {}) -> House {
  simulate_plan(parse("internet 8Mbit\n{lines}"), trouble, days, _ => {})
}

// Pieces are 50 MB whatever the allowance and the wifi, as they are in a download of 100 GB.
pub fn run_with_large_pieces(lines: Str, days: Size = 3) -> House {
  plan = parse("internet 8Mbit\n{lines}")
  var house = House.with_piece_sizes(plan, Trouble {}, plan.files.map(_ => FileSize(50 * megabyte)))
  while house.now < days * day and house.tally.is_waiting() { house.tick() }
  house
}

pub fn progress_in(house: House) -> List<Progress> {
  house.tally.deliveries.map(delivery => delivery.progress)
}

test "a file that doesn't fit isn't fetched, and one that's unfinished isn't ready" {
  plan = """
    allowance 99MB
    device ada free 100MB hours 0:00-0:05
    file huge 101MB for ada
    file game 100MB for ada
    """
  house = run(plan, days: 1)
  expect progress_in(house) == [:no_room, :waiting(50 * megabyte)]
  expect house.meter == [99 * megabyte]
}

test "if no device keeps a file, the run ends at once, whatever the allowance" {
  allowance = each("0B", "1B", "1GB")
  plan = """
    allowance {allowance}
    device ada free 1GB hours always
    device ben free 1GB hours 7:00-8:00
    file huge 2GB for ada
    """
  house = run(plan)
  expect progress_in(house) == [:no_room] and house.now == 0
}
