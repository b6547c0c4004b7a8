// A device works in the hours that the plan gives it, each day or each week.
import server/scenarios { CommandResult }
import ../helpers { megabyte }
import ../hours { day }
import ../house { progress_in, run }
import ../main { refusal, run_program }

test "a download stops at bedtime, and goes on from the same byte" {
  house = run("allowance 1GB\ndevice ada free 1GB hours 0:00-0:02\nfile game 130MB for ada")
  expect house.meter == [110 * megabyte, 20 * megabyte]
}

test "hours that run past midnight end at the bedtime after it" {
  house = run("allowance 1GB\ndevice ada free 1GB hours 23:58-0:01\nfile game 250MB for ada")
  expect house.meter == [(50 + 110) * megabyte, (60 + 30) * megabyte]
  expect progress_in(house) == [:ready(2 * day - 2 * 60 + 39)]
}

test "a device whose window is 0:00-24:00 works through midnight" with scenarios {
  plan = """
    allowance 1GB
    internet 8Mbit
    device ada free 5GB hours 0:00-24:00
    file game 1.5GB for ada
    """
  expected = """
    For  File    Size  Ready
    ada  game  1.5 GB  day 2 00:08

    Delivered         1.5 GB
    Downloaded        1.5 GB
    Fetched twice        0 B
    Messages dropped       0
    Damaged pieces         0
    Sudden shutdowns       0

    Day  Downloaded  Allowance
    1        1.0 GB     1.0 GB
    2      500.0 MB     1.0 GB

    Device  From outside  From the house  Passed on
    ada           1.5 GB             0 B        0 B

    """
  expect run_program(plan) == CommandResult { stdout: expected }
}

test "school nights and weekends have their own hours" with scenarios {
  plan = """
    start fri
    allowance 30GB
    internet 8Mbit
    device ada free 100GB hours mon-fri 17:00-18:00 sat,sun 10:00-14:00
    file update 20GB for ada
    """
  expected = """
    For  File       Size  Ready
    ada  update  20.0 GB  day 3 Sun 10:33

    Delivered         20.0 GB
    Downloaded        20.0 GB
    Fetched twice         0 B
    Messages dropped        0
    Damaged pieces          0
    Sudden shutdowns        0

    Day    Downloaded  Allowance
    1 Fri      3.5 GB    30.0 GB
    2 Sat     14.3 GB    30.0 GB
    3 Sun      2.0 GB    30.0 GB

    Device  From outside  From the house  Passed on
    ada          20.0 GB             0 B        0 B

    """
  expect run_program(plan) == CommandResult { stdout: expected }
}

test "day 1 may begin inside the previous night's window" with scenarios {
  plan = """
    start sat
    allowance 30GB
    internet 8Mbit
    device ada free 100GB hours fri,sat 22:00-1:00
    file update 15GB for ada
    """
  expected = """
    day 1 Sat 00:00  ada comes on
    day 1 Sat 01:00  ada goes to bed with 3.5 GB, of which 3.5 GB is on no other device
    day 1 Sat 22:00  ada comes on
    day 2 Sun 01:00  ada goes to bed with 14.3 GB, of which 14.3 GB is on no other device
    day 7 Fri 22:00  ada comes on
    day 7 Fri 22:10  update is ready for ada

    For  File       Size  Ready
    ada  update  15.0 GB  day 7 Fri 22:10

    Delivered         15.0 GB
    Downloaded        15.0 GB
    Fetched twice         0 B
    Messages dropped        0
    Damaged pieces          0
    Sudden shutdowns        0

    Day    Downloaded  Allowance
    1 Sat     10.7 GB    30.0 GB
    2 Sun      3.6 GB    30.0 GB
    3 Mon         0 B    30.0 GB
    4 Tue         0 B    30.0 GB
    5 Wed         0 B    30.0 GB
    6 Thu         0 B    30.0 GB
    7 Fri    620.0 MB    30.0 GB

    Device  From outside  From the house  Passed on
    ada          15.0 GB             0 B        0 B

    """
  expect run_program(plan, "plan --story") == CommandResult { stdout: expected }
}

test "windows before the first day word apply every day, and start may come last" with scenarios {
  plan = """
    allowance 100GB
    internet 8Mbit
    device ada free 200GB hours 7:00-7:30 sun-mon always
    file update 90GB for ada
    start sat
    """
  expected = """
    For  File       Size  Ready
    ada  update  90.0 GB  day 3 Mon 00:30

    Delivered         90.0 GB
    Downloaded        90.0 GB
    Fetched twice         0 B
    Messages dropped        0
    Damaged pieces          0
    Sudden shutdowns        0

    Day    Downloaded  Allowance
    1 Sat      1.7 GB   100.0 GB
    2 Sun     86.3 GB   100.0 GB
    3 Mon      1.8 GB   100.0 GB

    Device  From outside  From the house  Passed on
    ada          90.0 GB             0 B        0 B

    """
  expect run_program(plan) == CommandResult { stdout: expected }
}

test "a plan whose hours name a day is refused without a start line" with scenarios {
  plan = """
    allowance 30GB
    internet 8Mbit
    device ada free 100GB hours mon-fri 17:00-18:00
    file update 20GB for ada
    """
  expect run_program(plan) == refusal("ada's hours name a day, but there's no start line")
}
