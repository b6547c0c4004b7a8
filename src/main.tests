// The command: its summary, story, options and refusals. Each rule's own tests are in rules/.
import server/scenarios { CommandResult, run_command }

const apart = """
  allowance 1GB
  internet 8Mbit
  device ada free 1GB hours 0:00-0:05
  device ben free 1GB hours 0:10-0:15
  file game 100MB for ada ben
  """

const together = """
  allowance 3GB
  internet 8Mbit
  device ada free 1GB hours 0:00-0:30
  device ben free 1GB hours 0:00-0:30
  file game 300MB for ada ben
  """

const tight = """
  allowance 60MB
  internet 8Mbit
  device ada free 1GB hours 0:00-0:05
  file game 100MB for ada
  file film 2GB for ada
  """

const eventful = """
  allowance 200MB
  internet 8Mbit
  device ada free 1GB hours 0:00-0:03
  device ben free 1GB hours 0:00-0:30
  file game 200MB for ada ben
  close ben day 1 0:02 until day 1 0:10
  """

// Runs the real main once, on a new simulated machine whose only file is named "plan".
pub fn run_program(plan: Str, arguments: Str = "plan") -> CommandResult {
  var outcome: CommandResult? = none
  scenarios.run(main, autostart: false, files: [("plan", plan.bytes)], () => {
    outcome = run_command(arguments)
  })

  outcome else panic("the scene has run")
}

pub fn refusal(message: Str) -> CommandResult {
  CommandResult { exit_code: 2, stderr: "household: {message}\n" }
}

test "the summary says when each file was ready, and how much was fetched twice" with scenarios {
  expected = """
    For  File      Size  Ready
    ada  game  100.0 MB  day 1 00:01
    ben  game  100.0 MB  day 1 00:11

    Delivered         200.0 MB
    Downloaded        200.0 MB
    Fetched twice     100.0 MB
    Messages dropped         0
    Damaged pieces           0
    Sudden shutdowns         0

    Day  Downloaded  Allowance
    1      200.0 MB     1.0 GB

    Device  From outside  From the house  Passed on
    ada         100.0 MB             0 B        0 B
    ben         100.0 MB             0 B        0 B

    """
  expect run_program(apart) == CommandResult { stdout: expected }
}

test "a file that isn't ready is named, and the exit code is 1" with scenarios {
  result = run_program(tight, "plan --days 1")
  expect result.exit_code == 1
  expect result.stdout.contains("ada  game  100.0 MB  not ready: has 50.0 MB\n")
  expect result.stdout.contains("ada  film    2.0 GB  not ready: no room for it\n")
}

test "what's delivered includes the checked part of a file that isn't ready" with scenarios {
  plan = """
    allowance 120MB
    internet 8Mbit
    device ada free 1GB hours 16:00-17:00
    file game 300MB for ada
    """
  expected = """
    For  File      Size  Ready
    ada  game  300.0 MB  not ready: has 100.0 MB

    Delivered         100.0 MB
    Downloaded        120.0 MB
    Fetched twice          0 B
    Messages dropped         0
    Damaged pieces           0
    Sudden shutdowns         0

    Day  Downloaded  Allowance
    1      120.0 MB   120.0 MB

    Device  From outside  From the house  Passed on
    ada         120.0 MB             0 B        0 B

    """
  expect run_program(plan, "plan --days 1") == CommandResult { exit_code: 1, stdout: expected }
}

test "damaged pieces include those that were fetched for another device" with scenarios {
  plan = """
    allowance 400MB
    internet 8Mbit
    device cleo free 1GB hours 16:00-17:00
    device desktop free 1GB hours always
    file album 100MB for cleo
    close cleo day 1 0:00
    """
  expected = """
    For   File       Size  Ready
    cleo  album  100.0 MB  not ready: has 0 B

    Delivered              0 B
    Downloaded        200.0 MB
    Fetched twice     150.0 MB
    Messages dropped         0
    Damaged pieces           4
    Sudden shutdowns         0

    Day  Downloaded  Allowance
    1      200.0 MB   400.0 MB

    Device   From outside  From the house  Passed on
    cleo              0 B             0 B        0 B
    desktop      200.0 MB             0 B        0 B

    """
  expect run_program(plan, "plan --days 1 --damage 100")
    == CommandResult { exit_code: 1, stdout: expected }
}

test "the story comes before the same summary" with scenarios {
  story = """
    day 1 00:00  ada comes on
    day 1 00:00  ben comes on
    day 1 00:02  ben shuts down with 100.0 MB
    day 1 00:03  ada goes to bed with 100.0 MB
    day 1 00:10  ben is back
    day 1 00:11  today's allowance is used up
    day 1 00:30  ben goes to bed with 150.0 MB, of which 50.0 MB is on no other device
    day 2 00:00  ada comes on
    day 2 00:00  ben comes on
    day 2 00:00  game is ready for ben
    day 2 00:00  game is ready for ada
    """
  expect run_program(eventful, "plan --story").stdout
    == "{story}\n\n" + run_program(eventful).stdout
}

test "a start line puts the weekday in the story and the summary" with scenarios {
  expected = """
    day 1 Sun 00:00  ada comes on
    day 1 Sun 00:01  today's allowance is used up
    day 1 Sun 00:05  ada goes to bed with 50.0 MB, of which 50.0 MB is on no other device
    day 2 Mon 00:00  ada comes on
    day 2 Mon 00:00  game is ready for ada

    For  File      Size  Ready
    ada  game  100.0 MB  day 2 Mon 00:00
    ada  film    2.0 GB  not ready: no room for it

    Delivered         100.0 MB
    Downloaded        100.0 MB
    Fetched twice          0 B
    Messages dropped         0
    Damaged pieces           0
    Sudden shutdowns         0

    Day    Downloaded  Allowance
    1 Sun     60.0 MB    60.0 MB
    2 Mon     40.0 MB    60.0 MB

    Device  From outside  From the house  Passed on
    ada         100.0 MB             0 B        0 B

    """
  expect run_program("start sun\n{tight}", "plan --story")
    == CommandResult { exit_code: 1, stdout: expected }
}

test "a run depends on its seed, and on nothing else" with scenarios {
  command = "plan --days 1 --damage 50 --shutdowns 200 --seed"
  expect run_program(apart, "{command} 1") == run_program(apart, "{command} 1")
  expect run_program(apart, "{command} 1") != run_program(apart, "{command} 2")
}

test "each option for a fault changes the run" with scenarios {
  option = each("--drop 50", "--repeat 100", "--delay 60", "--shutdowns 200")

  // A repeat only shows when it's of a damaged piece.
  command = "plan --days 1 --damage 50"
  faulty = run_program(together, "{command} {option}")
  expect faulty.stderr == "" and faulty.stdout != run_program(together, command).stdout
  expect run_program(together, "plan --days 1").stdout != run_program(together, command).stdout
}

test "a seed gives the same summary with every fault at once" with scenarios {
  plan = """
    allowance 30GB
    internet 20Mbit
    wifi 8Mbit
    device desktop free 10GB hours always
    device ada free 10GB hours 15:00-21:00
    device ben free 10GB hours 16:00-20:00
    device cleo free 10GB hours 16:00-19:00
    file film 900MB for desktop ada ben cleo
    """
  expected = """
    For      File      Size  Ready
    desktop  film  900.0 MB  day 1 00:06
    ada      film  900.0 MB  day 1 15:19
    ben      film  900.0 MB  day 1 16:20
    cleo     film  900.0 MB  day 1 16:19

    Delivered           3.6 GB
    Downloaded        930.0 MB
    Fetched twice      30.0 MB
    Messages dropped       876
    Damaged pieces          16
    Sudden shutdowns         4

    Day  Downloaded  Allowance
    1      930.0 MB    30.0 GB

    Device   From outside  From the house  Passed on
    desktop      930.0 MB             0 B     1.8 GB
    ada               0 B        900.0 MB        0 B
    ben               0 B        900.0 MB   420.0 MB
    cleo              0 B        900.0 MB   430.0 MB

    """
  expect run_program(
    plan,
    "plan --drop 20 --repeat 10 --delay 3 --damage 5 --shutdowns 6 --seed 12",
  ) == CommandResult { stdout: expected }
}

test "a plan that can't be used is refused" with scenarios {
  expect run_program(apart, "x") == refusal("\"x\": no such file or folder")
  expect run_program(apart, "plan --days 0").exit_code == 2
  expect run_program(apart, "plan --drop 101").exit_code == 2
  expect run_program("") == refusal("there's no allowance line")
  expect run_program("allowance lots")
    == refusal("line 1: expected a size such as 1.5GB, up to 100TB, but found lots")
}

test "a misspelt keyword's message lists every keyword" with scenarios {
  plan = """
    allowance 30GB
    internet 10Mbit
    strem 5Mbit hours 19:00-21:00
    device ada free 60GB hours 16:00-19:00
    file game 3GB for ada
    """
  keywords = "start, allowance, internet, wifi, stream, device, file or close"
  expect run_program(plan) == refusal("line 3: strem isn't {keywords}")
}
