// The television takes its part of the line and the allowance before the devices do.
import server/scenarios { CommandResult }
import ../helpers { megabyte }
import ../hours { hour }
import ../house { StreamOverAllowance, progress_in, run }
import ../main { refusal, run_program }

test "a device fetches at the speed that the stream leaves, and then at the line's" {
  house = run("""
    allowance 1GB
    stream 6Mbit hours 0:59-1:01
    device ada free 1GB hours 1:00-2:00
    file game 32.5MB for ada
    """)
  expect progress_in(house) == [:ready(hour + 79)]
  expect house.tally.streamed == 90 * megabyte and house.meter == [122_500_000]
}

test "a stream slows a download, and is counted until the run ends" with scenarios {
  plan = """
    allowance 100GB
    internet 40Mbit
    stream 24Mbit hours 15:30-18:00
    device ada free 60GB hours 16:00-19:00
    file update 6GB for ada
    """
  expected = """
    For  File      Size  Ready
    ada  update  6.0 GB  day 1 16:50

    Delivered          6.0 GB
    Downloaded        20.4 GB
    Streamed          14.4 GB
    Fetched twice         0 B
    Messages dropped        0
    Damaged pieces          0
    Sudden shutdowns        0

    Day  Downloaded  Allowance
    1       20.4 GB   100.0 GB

    Device  From outside  From the house  Passed on
    ada           6.0 GB             0 B        0 B

    """
  expect run_program(plan) == CommandResult { stdout: expected }
}

test "a download speeds up again when the stream ends" with scenarios {
  plan = """
    allowance 100GB
    internet 16Mbit
    device ada free 60GB hours 16:00-19:00
    file update 9GB for ada
    stream 8Mbit hours 16:30-17:01
    """
  expected = """
    For  File      Size  Ready
    ada  update  9.0 GB  day 1 17:30

    Delivered          9.0 GB
    Downloaded        10.8 GB
    Streamed           1.8 GB
    Fetched twice         0 B
    Messages dropped        0
    Damaged pieces          0
    Sudden shutdowns        0

    Day  Downloaded  Allowance
    1       10.8 GB   100.0 GB

    Device  From outside  From the house  Passed on
    ada           9.0 GB             0 B        0 B

    """
  expect run_program(plan) == CommandResult { stdout: expected }
}

test "a stream that runs past midnight counts on both days" with scenarios {
  plan = """
    allowance 100GB
    internet 16Mbit
    stream 8Mbit hours 22:00-0:30
    device ada free 60GB hours 21:00-23:00
    file update 15GB for ada
    """
  expected = """
    For  File       Size  Ready
    ada  update  15.0 GB  day 2 21:35

    Delivered         15.0 GB
    Downloaded        25.8 GB
    Streamed          10.8 GB
    Fetched twice         0 B
    Messages dropped        0
    Damaged pieces          0
    Sudden shutdowns        0

    Day  Downloaded  Allowance
    1       19.7 GB   100.0 GB
    2        6.0 GB   100.0 GB

    Device  From outside  From the house  Passed on
    ada          15.0 GB             0 B        0 B

    """
  expect run_program(plan) == CommandResult { stdout: expected }
}

test "a stream may have its own hours on some days" with scenarios {
  plan = """
    stream 8Mbit hours 7:00-7:30 fri,sat 19:00-21:00
    allowance 100GB
    internet 16Mbit
    device ada free 60GB hours sat,sun 18:00-20:00
    file update 21GB for ada
    start thu
    """
  expected = """
    For  File       Size  Ready
    ada  update  21.0 GB  day 4 Sun 19:25

    Delivered         21.0 GB
    Downloaded        42.6 GB
    Streamed          21.6 GB
    Fetched twice         0 B
    Messages dropped        0
    Damaged pieces          0
    Sudden shutdowns        0

    Day    Downloaded  Allowance
    1 Thu      1.8 GB   100.0 GB
    2 Fri      9.0 GB   100.0 GB
    3 Sat     19.7 GB   100.0 GB
    4 Sun     12.0 GB   100.0 GB

    Device  From outside  From the house  Passed on
    ada          21.0 GB             0 B        0 B

    """
  expect run_program(plan) == CommandResult { stdout: expected }
}

test "the totals have a Streamed row even if nothing was streamed" with scenarios {
  plan = """
    allowance 100GB
    internet 16Mbit
    stream 8Mbit hours 20:00-22:00
    device ada free 60GB hours 16:00-19:00
    file update 3GB for ada
    """
  expected = """
    For  File      Size  Ready
    ada  update  3.0 GB  day 1 16:25

    Delivered         3.0 GB
    Downloaded        3.0 GB
    Streamed             0 B
    Fetched twice        0 B
    Messages dropped       0
    Damaged pieces         0
    Sudden shutdowns       0

    Day  Downloaded  Allowance
    1        3.0 GB   100.0 GB

    Device  From outside  From the house  Passed on
    ada           3.0 GB             0 B        0 B

    """
  expect run_program(plan) == CommandResult { stdout: expected }
}

test "the devices leave room in the allowance for a stream before, during or after their hours" {
  house = run("""
    allowance 100MB
    stream 4Mbit hours {each("0:00-0:02", "1:00-1:02", "23:58-24:00", "23:59-0:01")}
    device ada free 1GB hours 1:00-1:10
    device ben free 1GB hours 1:00-1:20
    file game 1GB for ada ben
    """)
  expect house.meter == [100 * megabyte; 3] and house.tally.streamed == 180 * megabyte
}

test "an evening's stream takes part of the afternoon's allowance" with scenarios {
  plan = """
    allowance 5GB
    internet 16Mbit
    stream 8Mbit hours 20:00-21:00
    device ada free 10GB hours 16:00-19:00
    file update 2GB for ada
    """
  expected = """
    For  File      Size  Ready
    ada  update  2.0 GB  day 2 16:05

    Delivered         2.0 GB
    Downloaded        5.6 GB
    Streamed          3.6 GB
    Fetched twice        0 B
    Messages dropped       0
    Damaged pieces         0
    Sudden shutdowns       0

    Day  Downloaded  Allowance
    1        5.0 GB     5.0 GB
    2      600.0 MB     5.0 GB

    Device  From outside  From the house  Passed on
    ada           2.0 GB             0 B        0 B

    """
  expect run_program(plan) == CommandResult { stdout: expected }
}

test "a stream may take the whole allowance, and not a byte more" {
  lines = "stream 4Mbit hours 2:00-2:02\ndevice ada free 1GB hours 1:00-1:10\nfile game 1MB for ada"
  house = run("allowance 60MB\n{lines}")
  expect house.meter == [60 * megabyte; 3] and progress_in(house) == [:waiting(0)]
  expect run("allowance 59999999B\n{lines}") fails StreamOverAllowance { days_gone: 0 }
}

test "a stream that takes all of the allowance leaves the file unfetched" with scenarios {
  plan = """
    allowance 3.6GB
    internet 16Mbit
    stream 8Mbit hours 20:00-21:00
    device ada free 10GB hours 16:00-19:00
    file update 2GB for ada
    """
  expected = """
    For  File      Size  Ready
    ada  update  2.0 GB  not ready: has 0 B

    Delivered            0 B
    Downloaded        7.2 GB
    Streamed          7.2 GB
    Fetched twice        0 B
    Messages dropped       0
    Damaged pieces         0
    Sudden shutdowns       0

    Day  Downloaded  Allowance
    1        3.6 GB     3.6 GB
    2        3.6 GB     3.6 GB

    Device  From outside  From the house  Passed on
    ada              0 B             0 B        0 B

    """
  expect run_program(plan, "plan --days 2") == CommandResult { exit_code: 1, stdout: expected }
}

test "a run that reaches a stream that's over the allowance is refused" with scenarios {
  plan = """
    start fri
    allowance 3GB
    internet 16Mbit
    stream 8Mbit hours sat 20:00-21:00
    device ada free 10GB hours 16:00-19:00
    file update 4GB for ada
    """
  expect run_program(plan) == refusal("the stream alone needs more than the allowance on day 2 Sat")
}

test "a stream that's over the allowance is refused only if the run gets that far" with scenarios {
  plan = """
    start fri
    allowance 1GB
    internet 16Mbit
    stream 8Mbit hours sat 19:00-21:00
    device ada free 60GB hours 16:00-19:00
    file update 2GB for ada
    """
  expect run_program(plan, "plan --days 1").exit_code == 1
  expect run_program(plan, "plan --story")
    == refusal("the stream alone needs more than the allowance on day 2 Sat")
}

test "a stream as fast as the internet is refused" with scenarios {
  plan = """
    allowance 100GB
    stream 16Mbit hours 20:00-21:00
    internet 16Mbit
    device ada free 60GB hours 16:00-19:00
    file update 3GB for ada
    """
  expect run_program(plan) == refusal("the stream has to be slower than the internet")
}

test "a stream's day words need a start line" with scenarios {
  plan = """
    allowance 100GB
    internet 16Mbit
    stream 8Mbit hours sat 20:00-21:00
    device ada free 60GB hours 16:00-19:00
    file update 3GB for ada
    """
  expect run_program(plan) == refusal("the stream's hours name a day, but there's no start line")
}
