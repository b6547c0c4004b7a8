// A device passes on the allowance that it can't use, and keeps what it can use later in the day.
import server/scenarios { CommandResult }
import ../helpers { megabyte }
import ../hours { hour }
import ../house { House, Trouble, run, simulate_plan }
import ../main { run_program }
import ../network { Faults }
import ../plan { parse }

test "the whole allowance goes to the one device that needs it" {
  plan = """
    allowance 300MB
    device ada free 1GB hours 0:00-1:00
    device ben free 0B hours 0:00-1:00
    device cleo free 0B hours 0:00-1:00
    file game 300MB for ada
    """
  house = run(plan)
  expect not house.tally.is_waiting() and house.meter == [300 * megabyte]
}

test "allowance is handed on at bedtime, to reach a device that wakes later" {
  plan = """
    allowance 300MB
    device ada free 0B hours 0:00-0:10
    device ben free 0B hours 0:00-0:30
    device cleo free 1GB hours 0:20-1:00
    file game 300MB for cleo
    """
  house = run(plan)
  expect not house.tally.is_waiting() and house.meter == [300 * megabyte]
}

test "the largest allowance can be passed back and forth all day" {
  plan = """
    allowance 100TB
    internet 20Mbit
    device desktop free 60MB hours always
    device ada free 1TB hours always
    file game 100GB for ada
    """
  trouble = Trouble { network: Faults { drop: 20, damage: 50 } }
  house = simulate_plan(parse(plan), trouble, 1, _ => {})
  expect house.devices.any(device => device.purse.given.any(total => Size.of(total) is none))
}

test "a device that will be back this evening keeps its allowance" {
  plan = """
    allowance 800MB
    device ada free 1GB hours 7:00-7:10 19:00-19:20
    device ben free 0B hours 7:00-7:20
    file game 800MB for ada
    """
  house = run(plan)
  expect not house.tally.is_waiting() and house.meter == [800 * megabyte]
}

test "a laptop that's on in the morning still has allowance for the evening" with scenarios {
  plan = """
    allowance 50GB
    internet 8Mbit
    device ada free 12GB hours 7:00-7:30 16:00-21:00
    device ben free 1525MB hours 7:00-7:45
    file game 12GB for ada
    file film 1525MB for ben
    """
  expected = """
    For  File     Size  Ready
    ada  game  12.0 GB  day 1 19:07
    ben  film   1.5 GB  day 1 07:38

    Delivered         13.5 GB
    Downloaded        13.5 GB
    Fetched twice         0 B
    Messages dropped        0
    Damaged pieces          0
    Sudden shutdowns        0

    Day  Downloaded  Allowance
    1       13.5 GB    50.0 GB

    Device  From outside  From the house  Passed on
    ada          12.0 GB             0 B        0 B
    ben           1.5 GB             0 B        0 B

    """
  expect run_program(plan) == CommandResult { stdout: expected }
}

test "a laptop that's back in the afternoon passes on what it can't use then" with scenarios {
  plan = """
    allowance 20GB
    internet 8Mbit
    device ada free 1.2GB hours 7:00-7:30 16:00-16:30
    device ben free 17.01GB hours 7:00-15:00
    file album 1.2GB for ada
    file game 17.01GB for ben
    """
  expected = """
    For  File      Size  Ready
    ada  album   1.2 GB  day 1 16:07
    ben  game   17.0 GB  day 1 11:56

    Delivered         18.2 GB
    Downloaded        18.2 GB
    Fetched twice         0 B
    Messages dropped        0
    Damaged pieces          0
    Sudden shutdowns        0

    Day  Downloaded  Allowance
    1       18.2 GB    20.0 GB

    Device  From outside  From the house  Passed on
    ada           1.2 GB             0 B        0 B
    ben          17.0 GB             0 B        0 B

    """
  expect run_program(plan) == CommandResult { stdout: expected }
}

test "a laptop keeps no allowance for pieces that it will copy when it's back" {
  plan = """
    allowance 3GB
    wifi 40Mbit
    device ada free 1GB hours 1:00-1:02 5:00-6:00
    device ben free 2GB hours 1:00-3:00
    device desktop free 1GB hours always
    file game 1GB for desktop ada
    file film 2GB for ben
    """
  house = run(plan, days: 1)
  expect not house.tally.is_waiting() and house.meter == [3000 * megabyte]
}

test "a carrier keeps allowance only for a child who will be on with it later" {
  (cleo_hours, kept) = each(("5:00-5:30", 700 * megabyte), ("0:00-0:01 7:00-7:30", 0))
  plan = """
    allowance 3GB
    device ben free 9GB hours 0:16-3:00
    device cleo free 800MB hours {cleo_hours}
    device desktop free 100MB hours 0:00-0:20 5:00-5:30
    file game 800MB for cleo
    file film 9GB for ben
    """
  var house = House(parse("internet 8Mbit\n{plan}"), Trouble {})
  while house.now < hour { house.tick() }
  expect house.devices[2].purse.balance == kept
}
