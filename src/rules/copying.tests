// A copy inside the house goes at the wifi's speed, and needs both devices on throughout.
import server/scenarios { CommandResult }
import ../helpers { megabyte }
import ../hours { hour, minute }
import ../house { House, Trouble, progress_in, run, run_with_large_pieces }
import ../main { run_program }
import ../plan { parse }

test "a device that wakes later copies the file from one that has it" {
  plan = """
    allowance 1GB
    device ada free 1GB hours 0:00-0:30
    device ben free 1GB hours 0:10-0:30
    file game 300MB for ada ben
    """
  house = run(plan)
  expect not house.tally.is_waiting()
  expect house.tally.traffic[1].received == 300 * megabyte and house.meter == [300 * megabyte]
}

test "a copy at 1Gbit takes six minutes for 45 GB" with scenarios {
  plan = """
    allowance 100GB
    internet 20Mbit
    wifi 1Gbit
    device desktop free 100GB hours always
    device ada free 100GB hours 16:00-16:15
    file game 45GB for ada
    """
  expected = """
    For  File     Size  Ready
    ada  game  45.0 GB  day 1 16:06

    Delivered         45.0 GB
    Downloaded        45.0 GB
    Fetched twice         0 B
    Messages dropped        0
    Damaged pieces          0
    Sudden shutdowns        0

    Day  Downloaded  Allowance
    1       45.0 GB   100.0 GB

    Device   From outside  From the house  Passed on
    desktop       45.0 GB             0 B    45.0 GB
    ada               0 B         45.0 GB        0 B

    """
  expect run_program(plan) == CommandResult { stdout: expected }
}

test "a copy at 300Mbit loses no time to pieces that take part of a second" with scenarios {
  plan = """
    allowance 100GB
    internet 20Mbit
    wifi 300Mbit
    device desktop free 100GB hours always
    device ada free 100GB hours 16:00-17:00
    file game 27GB for ada
    """
  expected = """
    For  File     Size  Ready
    ada  game  27.0 GB  day 1 16:12

    Delivered         27.0 GB
    Downloaded        27.0 GB
    Fetched twice         0 B
    Messages dropped        0
    Damaged pieces          0
    Sudden shutdowns        0

    Day  Downloaded  Allowance
    1       27.0 GB   100.0 GB

    Device   From outside  From the house  Passed on
    desktop       27.0 GB             0 B    27.0 GB
    ada               0 B         27.0 GB        0 B

    """
  expect run_program(plan) == CommandResult { stdout: expected }
}

test "a stream doesn't slow copies inside the house" with scenarios {
  plan = """
    allowance 100GB
    internet 16Mbit
    stream 8Mbit hours 15:00-18:00
    device ada free 60GB hours 16:00-19:00
    device desktop free 20GB hours always
    file update 3GB for ada
    """
  expected = """
    For  File      Size  Ready
    ada  update  3.0 GB  day 1 16:04

    Delivered         3.0 GB
    Downloaded        6.8 GB
    Streamed          3.8 GB
    Fetched twice        0 B
    Messages dropped       0
    Damaged pieces         0
    Sudden shutdowns       0

    Day  Downloaded  Allowance
    1        6.8 GB   100.0 GB

    Device   From outside  From the house  Passed on
    ada               0 B          3.0 GB        0 B
    desktop        3.0 GB             0 B     3.0 GB

    """
  expect run_program(plan) == CommandResult { stdout: expected }
}

test "a laptop copies at the wifi's speed, though the stream has made the pieces small"
    with scenarios {
  plan = """
    allowance 100GB
    internet 6Mbit
    stream 5Mbit hours 17:00-21:00
    device desktop free 100GB hours always
    device ada free 100GB hours 19:00-20:00
    file game 15GB for ada
    """
  expected = """
    For  File     Size  Ready
    ada  game  15.0 GB  day 1 19:20

    Delivered         15.0 GB
    Downloaded        20.2 GB
    Streamed           5.2 GB
    Fetched twice         0 B
    Messages dropped        0
    Damaged pieces          0
    Sudden shutdowns        0

    Day  Downloaded  Allowance
    1       20.2 GB   100.0 GB

    Device   From outside  From the house  Passed on
    desktop       15.0 GB             0 B    15.0 GB
    ada               0 B         15.0 GB        0 B

    """
  expect run_program(plan) == CommandResult { stdout: expected }
}

test "Sunday's stream doesn't slow Monday's copy" with scenarios {
  plan = """
    start mon
    allowance 4501MB
    internet 100Mbit
    stream 5Mbit hours sun 19:00-21:00
    device desktop free 100GB hours always
    device ada free 100GB hours 16:00-20:00
    file film 1.6GB for ada
    """
  expected = """
    For  File    Size  Ready
    ada  film  1.6 GB  day 1 Mon 16:02

    Delivered         1.6 GB
    Downloaded        1.6 GB
    Streamed             0 B
    Fetched twice        0 B
    Messages dropped       0
    Damaged pieces         0
    Sudden shutdowns       0

    Day    Downloaded  Allowance
    1 Mon      1.6 GB     4.5 GB

    Device   From outside  From the house  Passed on
    desktop        1.6 GB             0 B     1.6 GB
    ada               0 B          1.6 GB        0 B

    """
  expect run_program(plan) == CommandResult { stdout: expected }
}

test "a piece that's on its way to a laptop when it closes doesn't arrive" {
  plan = """
    allowance 1GB
    wifi 40Mbit
    device ada free 1GB hours 0:00-0:30
    device ben free 1GB hours 0:10-0:30
    file game 300MB for ada ben
    close ben day 1 0:11 until day 1 0:20
    """
  var house = House(parse("internet 8Mbit\n{plan}"), Trouble {})
  while house.now < 11 * 60 { house.tick() }
  var closed = copy house.devices[1]
  closed.lose_power()
  expect closed.shelf.checked_bytes(0) == 250 * megabyte

  var pieces_sent = 0
  while house.now < 20 * 60 {
    pieces_sent += house.network.in_flight.count(packet => packet.message.body is :piece(_, _))
    house.tick()
  }

  expect pieces_sent > 0 and house.devices[1] == closed
  while house.now < 21 * 60 { house.tick() }
  expect not house.tally.is_waiting() and house.meter == [300 * megabyte]
}

test "a device doesn't get a piece that was sent while it was asleep or closed" {
  away = each("19:00-19:01 19:06-20:00", "19:00-20:00\nclose ada day 1 19:01 until day 1 19:06")
  plan = """
    allowance 1GB
    wifi 1Mbit
    device desktop free 1GB hours 18:00-20:00
    device ada free 1GB hours {away}
    file game 50MB for desktop ada
    """
  house = run_with_large_pieces(plan)

  // The piece takes 400 seconds, and ada's first minute is too short for it.
  expect progress_in(house)[1] is :ready(time) and time >= 19 * hour + 6 * minute + 400
  expect house.meter == [50 * megabyte]
}

test "a copy that a bedtime cuts short doesn't hold up the next one" {
  plan = """
    allowance 1GB
    wifi 1Mbit
    device desktop free 1GB hours 18:00-20:00
    device ada free 1GB hours 19:00-19:01 19:02-19:10
    file game 50MB for desktop ada
    """
  house = run_with_large_pieces(plan, days: 1)
  expect not house.tally.is_waiting() and house.meter == [50 * megabyte]
}
