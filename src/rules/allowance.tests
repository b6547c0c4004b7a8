// The house keeps to each day's allowance, and splits it among those who take part.
import server/scenarios { CommandResult }
import ../helpers { megabyte }
import ../house { Trouble, progress_in, run, run_with_large_pieces }
import ../main { run_program }
import ../network { Faults }

test "an allowance smaller than a piece is used in full each day" {
  plan = "allowance 20MB\ndevice ada free 1GB hours 0:00-0:05\nfile game 50MB for ada"
  house = run_with_large_pieces(plan)
  expect house.meter == [20 * megabyte, 20 * megabyte, 10 * megabyte]
  expect not house.tally.is_waiting()
}

test "bytes that a shutdown loses still count against the allowance" {
  plan = """
    allowance 150MB
    device ada free 1GB hours 0:00-0:10
    file game 150MB for ada
    close ada day 1 0:02 until day 1 0:03
    """
  house = run(plan)
  expect house.meter == [150 * megabyte, 10 * megabyte]
  expect house.tally.fetched_twice == 10 * megabyte
}

test "damaged pieces are never counted, and their repeats never break the allowance" {
  plan = "allowance 400MB\ndevice ada free 1GB hours 0:00-0:20\nfile game 100MB for ada"
  house = run(plan, days: 1, trouble: Trouble { network: Faults { damage: 100 } })
  expect progress_in(house) == [:waiting(0)] and house.tally.damaged_pieces == 8
  expect house.meter == [400 * megabyte] and house.tally.fetched_twice == 350 * megabyte
}

test "devices that can't hear each other keep to the allowance between them" {
  plan = """
    allowance 300MB
    device ada free 1GB hours 0:00-0:10
    device ben free 1GB hours 0:00-0:10
    file game 200MB for ada ben
    """
  house = run(plan, trouble: Trouble { network: Faults { drop: 100 } })
  expect not house.tally.is_waiting() and house.meter == [300 * megabyte, 100 * megabyte]
}

test "parents' laptops that are never on with the child's take none of the allowance"
    with scenarios {
  plan = """
    allowance 30GB
    internet 20Mbit
    device mum free 100GB hours 6:00-7:30
    device ada free 100GB hours 15:00-20:00
    device dad free 100GB hours 20:00-23:30
    file game 45GB for ada
    """
  expected = """
    For  File     Size  Ready
    ada  game  45.0 GB  day 2 16:40

    Delivered         45.0 GB
    Downloaded        45.0 GB
    Fetched twice         0 B
    Messages dropped        0
    Damaged pieces          0
    Sudden shutdowns        0

    Day  Downloaded  Allowance
    1       30.0 GB    30.0 GB
    2       15.0 GB    30.0 GB

    Device  From outside  From the house  Passed on
    mum              0 B             0 B        0 B
    ada          45.0 GB             0 B        0 B
    dad              0 B             0 B        0 B

    """
  expect run_program(plan) == CommandResult { stdout: expected }
}

test "a laptop with no room for its file can be a bystander" with scenarios {
  plan = """
    allowance 30GB
    internet 20Mbit
    device ada free 100GB hours 15:00-18:00
    device ben free 100GB hours 18:00-21:00
    device mum free 1GB hours 6:00-7:30
    file game 20GB for ada ben
    file film 4GB for mum
    """
  expected = """
    For  File     Size  Ready
    ada  game  20.0 GB  day 2 15:33
    ben  game  20.0 GB  day 2 18:33
    mum  film   4.0 GB  not ready: no room for it

    Delivered         40.0 GB
    Downloaded        40.0 GB
    Fetched twice     20.0 GB
    Messages dropped        0
    Damaged pieces          0
    Sudden shutdowns        0

    Day  Downloaded  Allowance
    1       30.0 GB    30.0 GB
    2       10.0 GB    30.0 GB

    Device  From outside  From the house  Passed on
    ada          20.0 GB             0 B        0 B
    ben          20.0 GB             0 B        0 B
    mum              0 B             0 B        0 B

    """
  expect run_program(plan) == CommandResult { exit_code: 1, stdout: expected }
}

test "who is a bystander goes by the whole week" with scenarios {
  plan = """
    start sat
    allowance 6GB
    internet 8Mbit
    device ada free 100GB hours mon-fri 9:00-12:00 sat,sun 16:00-19:00
    device dad free 0B hours sat,sun 9:00-12:00
    device mum free 0B hours sat 6:00-7:00 mon 9:00-10:00
    file update 8GB for ada
    """
  expected = """
    For  File      Size  Ready
    ada  update  8.0 GB  day 2 Sun 17:23

    Delivered         8.0 GB
    Downloaded        8.0 GB
    Fetched twice        0 B
    Messages dropped       0
    Damaged pieces         0
    Sudden shutdowns       0

    Day    Downloaded  Allowance
    1 Sat      3.0 GB     6.0 GB
    2 Sun      5.0 GB     6.0 GB

    Device  From outside  From the house  Passed on
    ada           8.0 GB             0 B        0 B
    dad              0 B             0 B        0 B
    mum              0 B             0 B        0 B

    """
  expect run_program(plan) == CommandResult { stdout: expected }
}

test "a weekend laptop holds no allowance on a school day" with scenarios {
  plan = """
    start thu
    allowance 6GB
    internet 8Mbit
    device ada free 100GB hours 16:00-19:00
    device ben free 100GB hours sat-sun 9:00-12:00
    file update 19GB for ada
    file film 5GB for ben
    """
  expected = """
    For  File       Size  Ready
    ada  update  19.0 GB  day 5 Mon 16:16
    ben  film     5.0 GB  day 4 Sun 09:33

    Delivered         24.0 GB
    Downloaded        24.0 GB
    Fetched twice         0 B
    Messages dropped        0
    Damaged pieces          0
    Sudden shutdowns        0

    Day    Downloaded  Allowance
    1 Thu      6.0 GB     6.0 GB
    2 Fri      6.0 GB     6.0 GB
    3 Sat      6.0 GB     6.0 GB
    4 Sun      5.0 GB     6.0 GB
    5 Mon      1.0 GB     6.0 GB

    Device  From outside  From the house  Passed on
    ada          19.0 GB             0 B        0 B
    ben           5.0 GB             0 B        0 B

    """
  expect run_program(plan) == CommandResult { stdout: expected }
}
