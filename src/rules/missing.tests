// Nothing more is fetched or rescued for a missing device, and its room may be reused.
import server/scenarios { CommandResult }
import ../helpers { megabyte }
import ../hours { day, hour }
import ../house { House, Trouble, progress_in, run }
import ../main { run_program }
import ../plan { parse }

test "a desktop stops fetching for a laptop that it has never heard from, after a day"
    with scenarios {
  plan = """
    allowance 2GB
    internet 8Mbit
    device cleo free 10GB hours 16:00-20:00
    device desktop free 10GB hours always
    file album 3GB for cleo
    close cleo day 1 0:00
    """
  expected = """
    For   File     Size  Ready
    cleo  album  3.0 GB  not ready: has 0 B

    Delivered            0 B
    Downloaded        1.0 GB
    Fetched twice        0 B
    Messages dropped       0
    Damaged pieces         0
    Sudden shutdowns       0

    Day  Downloaded  Allowance
    1        1.0 GB     2.0 GB
    2           0 B     2.0 GB

    Device   From outside  From the house  Passed on
    cleo              0 B             0 B        0 B
    desktop        1.0 GB             0 B        0 B

    """
  expect run_program(plan, "plan --days 2") == CommandResult { exit_code: 1, stdout: expected }
}

test "a desktop stops in the middle of a piece, 24 hours after it last heard from the laptop" {
  plan = """
    allowance 1TB
    device cleo free 1TB hours 12:00-12:01
    device desktop free 1TB hours always
    file album 200GB for cleo
    close cleo day 2 0:00 until day 3 0:00
    """
  var house = House(parse("internet 8Mbit\n{plan}"), Trouble {})
  var last_heard = 0, last_fetched = 0
  while house.now < 2 * day + 12 * hour {
    if house.network.in_flight.any(packet => packet.message.from == 0) { last_heard = house.now }
    (now, fetched) = (house.now, house.tally.traffic[1].fetched)
    house.tick()
    if house.tally.traffic[1].fetched > fetched { last_fetched = now }
  }

  expect last_fetched == last_heard + day - 1
  expect house.devices[1].shelf.slots.any(slot => slot.contents is :partial(_))

  // It goes on as soon as it hears from her again.
  fetched = house.tally.traffic[1].fetched
  while house.now < 2 * day + 12 * hour + 5 { house.tick() }
  expect house.tally.traffic[1].fetched > fetched
}

test "a desktop fetches all week for a laptop that's only here on Saturdays" with scenarios {
  plan = """
    start mon
    allowance 4GB
    internet 8Mbit
    device ben free 100GB hours sat 10:00-12:00
    device desktop free 20GB hours always
    file update 9.9GB for ben
    """
  expected = """
    For  File      Size  Ready
    ben  update  9.9 GB  day 6 Sat 10:13

    Delivered         9.9 GB
    Downloaded        9.9 GB
    Fetched twice        0 B
    Messages dropped       0
    Damaged pieces         0
    Sudden shutdowns       0

    Day    Downloaded  Allowance
    1 Mon      4.0 GB     4.0 GB
    2 Tue      4.0 GB     4.0 GB
    3 Wed      1.9 GB     4.0 GB
    4 Thu         0 B     4.0 GB
    5 Fri         0 B     4.0 GB
    6 Sat         0 B     4.0 GB

    Device   From outside  From the house  Passed on
    ben               0 B          9.9 GB        0 B
    desktop        9.9 GB             0 B     9.9 GB

    """
  expect run_program(plan) == CommandResult { stdout: expected }
}

test "a laptop that's due on Mondays and Thursdays is missing after four days" with scenarios {
  plan = """
    start fri
    allowance 2GB
    internet 8Mbit
    device ben free 100GB hours mon,thu 10:00-12:00
    device desktop free 20GB hours always
    file update 20GB for ben
    close ben day 1 0:00
    """
  expected = """
    For  File       Size  Ready
    ben  update  20.0 GB  not ready: has 0 B

    Delivered            0 B
    Downloaded        7.0 GB
    Fetched twice        0 B
    Messages dropped       0
    Damaged pieces         0
    Sudden shutdowns       0

    Day    Downloaded  Allowance
    1 Fri      2.0 GB     2.0 GB
    2 Sat      2.0 GB     2.0 GB
    3 Sun      2.0 GB     2.0 GB
    4 Mon      1.0 GB     2.0 GB
    5 Tue         0 B     2.0 GB
    6 Wed         0 B     2.0 GB

    Device   From outside  From the house  Passed on
    ben               0 B             0 B        0 B
    desktop        7.0 GB             0 B        0 B

    """
  expect run_program(plan, "plan --days 6") == CommandResult { exit_code: 1, stdout: expected }
}

test "a desktop doesn't rescue pieces that only a missing laptop needs" {
  (ada_opens, rescued) = each((1, 500 * megabyte), (2, 0))
  plan = """
    allowance 3GB
    device ada free 1GB hours 16:00-17:00
    device cleo free 1GB hours 18:00-19:00
    device desktop free 1GB hours 16:30-20:00
    file game 500MB for ada cleo
    close ada day 1 0:00 until day {ada_opens} 16:00
    close desktop day 1 0:00 until day {ada_opens} 16:00
    close cleo day 1 0:00
    """
  house = run(plan)
  expect progress_in(house) is [:ready(_), :waiting(0)] and house.meter.sum() == 500 * megabyte
  expect house.tally.traffic[2].received == rescued
}

test "a laptop that's back after two days copies what was kept for it, at 100Mbit" with scenarios {
  plan = """
    allowance 30GB
    internet 20Mbit
    device cleo free 10GB hours 16:00-20:00
    device desktop free 10GB hours always
    file album 6GB for cleo
    close cleo day 1 0:00 until day 3 16:00
    """
  expected = """
    For   File     Size  Ready
    cleo  album  6.0 GB  day 3 16:08

    Delivered         6.0 GB
    Downloaded        6.0 GB
    Fetched twice        0 B
    Messages dropped       0
    Damaged pieces         0
    Sudden shutdowns       0

    Day  Downloaded  Allowance
    1        6.0 GB    30.0 GB
    2           0 B    30.0 GB
    3           0 B    30.0 GB

    Device   From outside  From the house  Passed on
    cleo              0 B          6.0 GB        0 B
    desktop        6.0 GB             0 B     6.0 GB

    """
  expect run_program(plan) == CommandResult { stdout: expected }
}

test "a desktop that's full for a missing laptop makes room for another child" with scenarios {
  plan = """
    allowance 30GB
    internet 8Mbit
    device ada free 10GB hours 16:00-16:30
    device cleo free 10GB hours 16:00-20:00
    device desktop free 2GB hours always
    file album 2GB for cleo
    file game 3GB for ada
    close cleo day 1 0:00
    """
  expected = """
    For   File     Size  Ready
    ada   game   3.0 GB  day 2 16:02
    cleo  album  2.0 GB  not ready: has 0 B

    Delivered         3.0 GB
    Downloaded        5.0 GB
    Fetched twice        0 B
    Messages dropped       0
    Damaged pieces         0
    Sudden shutdowns       0

    Day  Downloaded  Allowance
    1        3.4 GB    30.0 GB
    2        1.5 GB    30.0 GB

    Device   From outside  From the house  Passed on
    ada            1.4 GB          1.5 GB        0 B
    cleo              0 B             0 B        0 B
    desktop        3.5 GB             0 B     1.5 GB

    """
  expect run_program(plan, "plan --days 2") == CommandResult { exit_code: 1, stdout: expected }
}

test "a desktop goes on carrying between two children when the third is gone for good" {
  plan = """
    allowance 200MB
    device ada free 1GB hours 15:00-16:00
    device ben free 1GB hours 18:00-19:00
    device cleo free 1GB hours 16:00-20:00
    device desktop free 100MB hours always
    file game 400MB for ada ben cleo
    close cleo day 1 0:00
    """
  house = run(plan)

  // Cleo still holds her quarter of the allowance.
  expect progress_in(house) is [:ready(_), :ready(_), :waiting(0)]
  expect house.meter == [150 * megabyte, 150 * megabyte, 100 * megabyte]
  expect house.tally.fetched_twice == 0
}

test "a laptop that was missing gets its file, and what was let go counts as fetched twice" {
  plan = """
    allowance 9GB
    device ada free 1GB hours 15:00-16:00
    device cleo free 1GB hours 16:00-20:00
    device desktop free 300MB hours always
    file album 300MB for cleo
    file game 100MB for ada
    close ada day 1 15:01 until day 2 0:00
    close cleo day 1 0:00 until day 3 16:00
    """
  house = run(plan)

  // Ada loses 48 MB as she closes. On day 2, the desktop makes room for her two pieces.
  expect not house.tally.is_waiting()
  expect house.tally.fetched_twice == (48 + 100) * megabyte
}
