// A device's spare space carries pieces for others.
import server/scenarios { CommandResult }
import ../helpers { megabyte }
import ../house { House, Trouble, run, run_with_large_pieces }
import ../main { run_program }
import ../plan { parse }

test "a desktop rescues pieces from a laptop, for a child who comes on after it sleeps" {
  plan = """
    allowance 3GB
    device ada free 1GB hours 0:00-0:15
    device ben free 1GB hours 0:30-1:00
    device desktop free 1GB hours 0:05-1:00
    file game 500MB for ada ben
    """
  house = run(plan)
  expect not house.tally.is_waiting() and house.meter == [500 * megabyte]
  expect house.tally.traffic[1].received == 500 * megabyte
}

test "a parent's laptop carries a film between two children who never meet" with scenarios {
  plan = """
    allowance 30GB
    internet 8Mbit
    device ada free 10GB hours 15:00-17:00
    device mum free 10GB hours 16:30-21:00
    device ben free 10GB hours 19:00-20:00
    file film 2GB for ada ben
    """
  expected = """
    For  File    Size  Ready
    ada  film  2.0 GB  day 1 15:33
    ben  film  2.0 GB  day 1 19:02

    Delivered         4.0 GB
    Downloaded        2.0 GB
    Fetched twice        0 B
    Messages dropped       0
    Damaged pieces         0
    Sudden shutdowns       0

    Day  Downloaded  Allowance
    1        2.0 GB    30.0 GB

    Device  From outside  From the house  Passed on
    ada           2.0 GB             0 B     2.0 GB
    mum              0 B          2.0 GB     2.0 GB
    ben              0 B          2.0 GB        0 B

    """
  expect run_program(plan) == CommandResult { stdout: expected }
}

test "a desktop with little space fetches for a sleeping child, and reuses that space" {
  plan = """
    allowance 3GB
    device ada free 1GB hours 0:10-1:00
    device desktop free 100MB hours always
    file game 500MB for ada
    """
  var house = House(parse("internet 8Mbit\n{plan}"), Trouble {})
  while house.now < 600 { house.tick() }
  expect house.meter == [100 * megabyte]
  while house.now < 1800 { house.tick() }
  expect not house.tally.is_waiting() and house.meter == [500 * megabyte]
  expect house.tally.traffic[1].fetched > 100 * megabyte
  expect not house.devices[1].shelf.holdings.has(true)
}

test "nothing is fetched for a device that may have got it meanwhile" {
  plan = """
    allowance 3GB
    device ada free 1GB hours 0:00-0:01 0:30-0:50
    device ben free 1GB hours 0:00-0:20
    device cleo free 1GB hours 1:00-1:10
    file game 500MB for ben
    file note 1MB for cleo
    """
  house = run(plan)

  // In her first minute, ada gets half a piece for ben. He has to fetch that again, and she mustn't
  // finish it, or any other, when she comes back.
  expect house.tally.traffic[0].fetched == 24 * megabyte
  expect house.meter == [525 * megabyte]
}

test "a piece that takes days to fetch for another isn't started again each day" {
  plan = """
    allowance 20MB
    device ada free 1GB hours 19:05-19:15
    device desktop free 1GB hours 19:00-19:20
    file game 50MB for ada
    """
  house = run_with_large_pieces(plan, days: 10)

  // The desktop comes on first each day, and has to hear from ada before it goes on.
  expect not house.tally.is_waiting()
  expect house.meter == [20 * megabyte, 20 * megabyte, 10 * megabyte]
}

test "a piece that was set aside is lost in a shutdown" {
  plan = """
    allowance 20MB
    device ada free 1GB hours 19:05-19:15
    device desktop free 1GB hours 19:00-19:20
    file game 50MB for ada
    close desktop day 2 19:01 until day 2 19:02
    """
  house = run_with_large_pieces(plan, days: 10)
  expect not house.tally.is_waiting() and house.tally.fetched_twice == 20 * megabyte
}

test "a piece that was set aside is let go once the child has it" {
  plan = """
    allowance 1GB
    device ada free 1GB hours 0:00-0:01 0:30-0:40
    device ben free 1GB hours 0:00-0:20 0:35-0:40
    file game 500MB for ben
    """
  var house = House(parse("internet 8Mbit\n{plan}"), Trouble {})
  while house.now < 35 * 60 { house.tick() }
  expect house.devices[0].shelf.partial(0).size == 24 * megabyte
  while house.now < 36 * 60 { house.tick() }
  expect house.devices[0].shelf.is_empty_at(0)
}
