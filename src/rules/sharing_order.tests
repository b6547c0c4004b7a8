// Pieces held only by the device that sleeps soonest are shared first.
import ../helpers { clock, megabyte, window }
import ../hours { day, hour, minute }
import ../house { House, Trouble, progress_in, run, run_with_large_pieces }
import ../plan { parse }

// Scenes begin at midnight, before noon, in the evening and before midnight.
const starts = [0, 11 * hour + 20 * minute, 19 * hour, 23 * hour + 20 * minute]

test "the last piece that a device fetches is copied before it sleeps" {
  start = each(0, 11 * hour + 50 * minute, 19 * hour)
  plan = """
    allowance 10GB
    device ada free 2GB hours {window(start, 0, 15)}
    device ben free 2GB hours {window(start, 0, 60)}
    file game 1.5GB for ada ben
    """
  house = run(plan, days: 1)
  expect progress_in(house)[1] is :ready(_) and house.meter == [1500 * megabyte]
}

test "with no time to save everything, the pieces of the first to sleep are saved" {
  plan = """
    allowance 9GB
    wifi 32Mbit
    device ada free 300MB hours 0:00-0:32
    device ben free 300MB hours 0:00-0:20 0:30-1:00
    device cleo free 1GB hours 0:30-1:00
    file first 300MB for ben cleo
    file second 300MB for ada cleo
    """
  house = run(plan)
  [_, _, :ready(first), :ready(second)] = progress_in(house) else panic("cleo has both")
  expect second <= 32 * 60 < first
  expect house.meter == [600 * megabyte]
}

test "at any time of day, the pieces of the first to sleep are copied first" {
  start = each(starts)
  (early, late) = each(("ada", "ben"), ("ben", "ada"))
  plan = """
    allowance 9GB
    wifi 40Mbit
    device ada free 300MB hours {window(start, 0, if early == "ada" { 32 } else { 60 })}
    device ben free 300MB hours {window(start, 0, if early == "ben" { 32 } else { 60 })}
    device cleo free 1GB hours {window(start, 30, 60)}
    file first 300MB for {late} cleo
    file second 300MB for {early} cleo
    close cleo day 1 0:00 until day 1 {clock(start + 30 * minute)}
    """
  var house = House(parse("internet 8Mbit\n{plan}"), Trouble {})
  while house.now < start + 32 * minute { house.tick() }
  expect house.devices[2].shelf.is_ready(1) and not house.devices[2].shelf.is_ready(0)
  expect house.meter.sum() == 600 * megabyte
}

test "of two with the same bedtime, one doesn't take turns between its own pieces and shared ones" {
  start = each(starts)
  plan = """
    allowance 9GB
    wifi 40Mbit
    device ada free 500MB hours {window(start, 0, 31)}
    device ben free 300MB hours {window(start, 0, 31)}
    device cleo free 300MB hours {window(start, 30, 39)}
    device dan free 200MB hours {window(start, 30, 39)}
    file common 300MB for ada ben cleo
    file rare 200MB for ada dan
    """
  house = run(plan)

  // Cleo and dan both ask ada, who has time to send five pieces. Only she has the four for dan.
  expect progress_in(house)[4] is :ready(time) and time < start + 31 * minute
  expect house.tally.traffic[3].fetched == 0
}

test "a rescue that there's no time for doesn't keep a child from her own file" {
  plan = """
    allowance 1GB
    wifi 1Mbit
    device cleo free 50MB hours 18:00-19:03
    device desktop free 50MB hours 18:00-20:00
    device ada free 100MB hours 19:00-19:08
    device ben free 50MB hours 19:00-19:08
    file film 50MB for cleo ben
    file game 50MB for desktop ada
    close ben day 1 0:00
    """
  house = run_with_large_pieces(plan, days: 10)

  // A piece takes 400 seconds. Ada has 180 with cleo, and 480 with the desktop.
  expect progress_in(house)[2] is :ready(time) and time < day
}
