// Pieces are small enough for a file to get ready, despite shutdowns.
import server/scenarios { CommandResult }
import ../helpers { megabyte }
import ../hours { day }
import ../house { House, Trouble, progress_in, run }
import ../main { run_program }
import ../plan { parse }

test "bystanders don't make the pieces smaller" {
  plan = """
    allowance 40MB
    device mum free 1GB hours 6:00-7:30
    device ada free 1GB hours 15:00-20:00
    device ben free 0B hours 15:00-20:00
    file game 50MB for ada
    """
  house = run(plan, days: 0)
  expect house.devices[1].shelf.slots.map(slot => slot.piece.size / megabyte) == [20, 20, 10]
}

test "piece size goes by the week's smallest equal part" {
  plan = """
    start mon
    allowance 40MB
    device ada free 1GB hours mon-sat 15:00-20:00
    device ben free 0B hours sat 15:00-20:00
    file game 50MB for ada
    """
  house = run(plan, days: 0)
  expect house.devices[0].shelf.slots.map(slot => slot.piece.size / megabyte) == [20, 20, 10]
}

test "daily shutdowns don't stop a download on a small allowance" {
  plan = """
    allowance 20MB
    device ada free 1GB hours 19:00-19:10
    file game 50MB for ada
    close ada day 1 19:05 until day 1 19:06
    close ada day 2 19:05 until day 2 19:06
    """
  house = run(plan)
  expect not house.tally.is_waiting() and house.tally.shutdowns == 2
  expect house.meter == [20 * megabyte, 20 * megabyte, 10 * megabyte]
}

test "beside a stream that leaves little, nearly all that's fetched is in whole pieces"
    with scenarios {
  plan = """
    allowance 30GB
    internet 8Mbit
    stream 7.92Mbit hours 16:00-17:00
    device ada free 10GB hours 16:00-17:00
    file album 100MB for ada
    """
  expected = """
    For  File       Size  Ready
    ada  album  100.0 MB  not ready: has 35.4 MB

    Delivered         35.4 MB
    Downloaded         3.5 GB
    Streamed           3.5 GB
    Fetched twice         0 B
    Messages dropped        0
    Damaged pieces          0
    Sudden shutdowns        0

    Day  Downloaded  Allowance
    1        3.5 GB    30.0 GB

    Device  From outside  From the house  Passed on
    ada          35.9 MB             0 B        0 B

    """
  expect run_program(plan, "plan --days 1") == CommandResult { exit_code: 1, stdout: expected }
}

test "frequent shutdowns don't stop a download beside a stream that leaves almost nothing" {
  plan = """
    allowance 100GB
    stream 7.99Mbit hours 15:00-22:00
    device ada free 1GB hours 16:00-19:00
    file game 20MB for ada
    """
  expect not run(plan, 10, Trouble { shutdowns: 25 }).tally.is_waiting()
}

test "a file that fits nowhere doesn't stop another from getting ready" {
  plan = """
    allowance 20MB
    device ada free 1GB hours 19:00-19:10
    file game 50MB for ada
    file archive 100GB for ada
    close ada day 1 19:05 until day 1 19:06
    close ada day 2 19:05 until day 2 19:06
    """
  house = run(plan)
  expect progress_in(house) is [:ready(_), :no_room] and house.tally.fetched_twice == 0
}

// Whether the first child's file gets ready in 30 days, if each device shuts down about once an
// hour.
fn is_ready_despite_shutdowns(plan: Str) -> Bool {
  var house = House(parse(plan), Trouble { shutdowns: 24 })
  while house.now < 30 * day and progress_in(house)[0] is :waiting(_) { house.tick() }
  progress_in(house)[0] is :ready(_)
}

test "an album gets ready beside a stream that leaves almost nothing, with or without a huge game" {
  set_time_limit(120s)
  expect is_ready_despite_shutdowns("""
    allowance 100GB
    internet 8Mbit
    stream 7.99Mbit hours 15:00-22:00
    device ada free 1GB hours 16:00-19:00
    device ben free 200GB hours 7:00-12:00
    file album 100MB for ada
    {each("", "file game 100GB for ben")}
    """)
}

test "a game gets ready beside another device's archive, whichever is listed first" {
  set_time_limit(120s)
  (game, archive) = ("file game 5GB for ada", "file archive 20TB for nas")
  expect is_ready_despite_shutdowns("""
    {each("allowance 100GB\ninternet 2Mbit", "allowance 1GB\ninternet 20Mbit")}
    device ada free 100GB hours 16:00-18:00
    device nas free 20TB hours always
    {each("{game}\n{archive}", "{archive}\n{game}")}
    """)
}
