// Devices divide the fetching, and take over from one that can't pass its pieces on.
import server/scenarios { CommandResult }
import ../helpers { megabyte, window }
import ../hours { hour, minute }
import ../house { progress_in, run, run_with_large_pieces }
import ../main { run_program }

test "a device alone listens for ten seconds, and then fetches at the line's speed" {
  house = run("allowance 1GB\ndevice ada free 1GB hours 1:00-2:00\nfile game 120MB for ada")
  expect progress_in(house) == [:ready(hour + 129)]
  expect house.meter == [120 * megabyte] and house.tally.fetched_twice == 0
}

test "a lid that's closed in the middle of a piece loses just that piece" with scenarios {
  plan = """
    allowance 30GB
    internet 8Mbit
    device ada free 10GB hours 16:00-19:00
    file update 1.52GB for ada
    close ada day 1 16:10 until day 1 16:30
    """
  expected = """
    day 1 16:00  ada comes on
    day 1 16:10  ada shuts down with 550.0 MB, of which 550.0 MB is on no other device
    day 1 16:30  ada is back
    day 1 16:46  update is ready for ada

    For  File      Size  Ready
    ada  update  1.5 GB  day 1 16:46

    Delivered          1.5 GB
    Downloaded         1.5 GB
    Fetched twice     40.0 MB
    Messages dropped        0
    Damaged pieces          0
    Sudden shutdowns        1

    Day  Downloaded  Allowance
    1        1.5 GB    30.0 GB

    Device  From outside  From the house  Passed on
    ada           1.5 GB             0 B        0 B

    """
  expect run_program(plan, "plan --story") == CommandResult { stdout: expected }
}

test "a laptop that's closed when its hours begin keeps its unfinished piece" {
  plan = """
    allowance 1GB
    device ada free 1GB hours 16:00-16:02
    file game 130MB for ada
    close ada day 2 16:00 until day 2 16:01
    """
  house = run(plan)
  expect house.meter == [110 * megabyte, 20 * megabyte] and house.tally.shutdowns == 0
}

test "three devices split a file evenly, and fetch nothing twice" {
  plan = """
    allowance 3GB
    device ada free 1GB hours 0:00-1:00
    device ben free 1GB hours 0:00-1:00
    device cleo free 1GB hours 0:00-1:00
    file game 600MB for ada ben cleo
    """
  house = run(plan)
  expect house.tally.traffic.all(traffic => traffic.fetched == 200 * megabyte)
  expect progress_in(house).all(progress => progress is :ready(time) and time < 660)
}

test "three children each fetch a third of a file, and copy the rest" with scenarios {
  plan = """
    allowance 30GB
    internet 8Mbit
    device ada free 10GB hours 16:00-19:00
    device ben free 10GB hours 16:00-19:00
    device cleo free 10GB hours 16:00-19:00
    file update 3GB for ada ben cleo
    """
  expected = """
    For   File      Size  Ready
    ada   update  3.0 GB  day 1 16:51
    ben   update  3.0 GB  day 1 16:51
    cleo  update  3.0 GB  day 1 16:51

    Delivered         9.0 GB
    Downloaded        3.0 GB
    Fetched twice        0 B
    Messages dropped       0
    Damaged pieces         0
    Sudden shutdowns       0

    Day  Downloaded  Allowance
    1        3.0 GB    30.0 GB

    Device  From outside  From the house  Passed on
    ada           1.0 GB          2.0 GB     2.0 GB
    ben           1.0 GB          2.0 GB     1.9 GB
    cleo          1.0 GB          2.0 GB     2.0 GB

    """
  expect run_program(plan) == CommandResult { stdout: expected }
}

test "devices that choose the same piece settle it before either fetches a byte" {
  plan = """
    allowance 3GB
    device ada free 1GB hours 0:00-1:00
    device ben free 1GB hours 0:00-1:00
    file first 10MB for ada ben
    file second 10MB for ada ben
    """
  house = run(plan)
  expect not house.tally.is_waiting() and house.meter == [20 * megabyte]
}

test "a device waits for a holder who is due back before its own bedtime" {
  start = each(0, 11 * hour + 20 * minute, 19 * hour)
  plan = """
    allowance 3GB
    device ada free 1GB hours {window(start, 0, 20)} {window(start, 35, 45)}
    device ben free 1GB hours {window(start, 19, 45)}
    wifi 40Mbit
    file game 900MB for ada ben
    """
  house = run(plan)
  expect not house.tally.is_waiting() and house.meter == [900 * megabyte]
  expect progress_in(house)[1] is :ready(time) and time > start + 35 * minute
}

test "when a laptop closes for good, the other takes over, and fetches its pieces again last" {
  plan = """
    allowance 2GB
    device ada free 1GB hours 0:00-1:00
    device ben free 1GB hours 0:00-1:00
    file game 400MB for ada ben
    close ada day 1 0:03
    """
  house = run(plan, days: 1)

  // Ada had passed on her first piece. Ben waits a quarter of an hour for her unfinished one.
  expect progress_in(house)[0] == :waiting(100 * megabyte)
  expect progress_in(house)[1] is :ready(time) and 18 * 60 < time < 20 * 60
  expect house.tally.fetched_twice == house.tally.traffic[0].fetched - 50 * megabyte
  expect house.tally.shutdowns == 1
}

test "a laptop fetches the piece that another went to bed without finishing" with scenarios {
  plan = """
    allowance 6.04GB
    internet 8Mbit
    device ada free 100GB hours 19:00-11:00
    device ben free 100GB hours 10:00-20:00
    file game 7.61GB for ada ben
    close ben day 1 0:00 until day 1 12:00
    """
  expected = """
    For  File    Size  Ready
    ada  game  7.6 GB  day 2 00:26
    ben  game  7.6 GB  day 2 10:02

    Delivered         15.2 GB
    Downloaded         7.6 GB
    Fetched twice     20.0 MB
    Messages dropped        0
    Damaged pieces          0
    Sudden shutdowns        0

    Day  Downloaded  Allowance
    1        6.0 GB     6.0 GB
    2        1.5 GB     6.0 GB

    Device  From outside  From the house  Passed on
    ada           4.6 GB          3.0 GB     4.6 GB
    ben           3.0 GB          4.6 GB     3.0 GB

    """
  expect run_program(plan) == CommandResult { stdout: expected }
}

test "devices that are never on together each fetch the file" {
  plan = """
    allowance 1GB
    device ada free 1GB hours 0:00-0:05
    device ben free 1GB hours 0:10-0:15
    file game 120MB for ada ben
    """
  house = run(plan)
  expect house.meter == [240 * megabyte] and house.tally.fetched_twice == 120 * megabyte
}

test "a device fetches a piece again if it's never on for long enough to copy it" {
  plan = """
    allowance 1GB
    wifi 1Mbit
    device ada free 1GB hours 19:00-19:02
    device desktop free 1GB hours 18:00-20:00
    file game 50MB for ada desktop
    """
  house = run_with_large_pieces(plan)
  expect not house.tally.is_waiting() and house.meter == [100 * megabyte]
}

test "a holder that's never on for long enough doesn't make another drop its unfinished piece" {
  plan = """
    allowance 40MB
    wifi 1Mbit
    device ada free 1GB hours 19:00-19:02
    device ben free 1GB hours 18:00-20:00
    file game 50MB for ada ben
    close ben day 1 0:00 until day 4 0:00
    """
  house = run_with_large_pieces(plan, days: 10)
  expect not house.tally.is_waiting() and house.meter.sum() == 100 * megabyte
}
