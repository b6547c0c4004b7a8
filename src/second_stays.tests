// Generated households in which ada goes to bed before ben, and is on again later in the day. The
// line brings in a megabyte a second, or half of that beside the stream.
import ./helpers { clock, megabyte, window }
import ./hours { day, minute }
import ./house { House, Trouble, simulate_plan }
import ./network { Faults }
import ./plan { parse }

type Minutes = Int where 0 <= it < 20
type Percent = Int where 1 <= it <= 100

// Both come on at midnight. Ada may have a third stay, which runs past the next midnight.
data Household {
  first_stay: Minutes,
  ben_extra: Minutes,
  gap: Minutes,
  second_stay: Minutes,
  late_stay: Minutes?,
  stream_delay: Minutes?,
}

fn Household.bedtime(self) -> Int { 2 + @first_stay }

fn Household.ada_hours(self, back_at: Int) -> Text {
  late = @late_stay.map(minutes => " {clock(day - (1 + minutes) * minute)}-0:01") else ""
  "0:00-{clock(@bedtime() * minute)} {window(back_at * minute, 0, 10 + @second_stay)}{late}"
}

// The stream is on for ten minutes, and takes 300 MB.
fn Household.run(self, allowance: Int, back_at: Int, lines: Str, trouble: Trouble) -> House {
  var text = "internet 8Mbit\n{lines}", streamed = 0
  if @stream_delay is some(delay) {
    text += "\nstream 4Mbit hours {window(back_at * minute, delay, delay + 10)}"
    streamed = 300 * megabyte
  }

  simulate_plan(parse("allowance {allowance + streamed}B\n{text}"), trouble, 1, _ => {})
}

type Ben = idle | carrier | same_file | own_file

test "a child with the time and the allowance has her file that day, whoever stays up later" (
  household: Household,
  ben: Ben,
  size: Percent,
  is_damaged: Bool,
  seed: u8,
) {
  set_time_limit(120s)
  (ben_sleeps, back_at) =
    (household.bedtime() + 1 + household.ben_extra, household.bedtime() + 1 + household.gap)

  // Ben may be asleep when she's back, or share the line. Her extra hour leaves time for repeats.
  lines = """
    device ada free 1GB hours {household.ada_hours(back_at)} 2:00-3:00
    device ben free {if ben == :idle { 0 } else { 10 }}GB hours 0:00-{clock(ben_sleeps * minute)}
    file game {10 * size}MB for ada {if ben == :same_file { "ben" } else { "" }}
    {if ben == :own_file { "file film 10GB for ben" } else { "" }}
    """
  trouble = Trouble { seed, network: Faults { damage: if is_damaged { 10 } else { 0 } } }
  house = household.run(100_000 * megabyte, back_at, lines, trouble)
  expect house.tally.deliveries[0].progress is :ready(_)
}

test "what a laptop keeps for later is used, and the rest goes to one that can use it" (
  household: Household,
  size: Percent,
) {
  set_time_limit(120s)

  // Ben has the time and the need for the whole allowance, and sleeps before she's back.
  ben_sleeps = 120 + household.ben_extra
  back_at = ben_sleeps + household.gap
  lines = """
    device ada free {30 * size}MB hours {household.ada_hours(back_at)}
    device ben free 7GB hours 0:00-{clock(ben_sleeps * minute)}
    file game {30 * size}MB for ada
    file film 7GB for ben
    """
  house = household.run(6000 * megabyte, back_at, lines, Trouble {})
  alone = household.run(6000 * megabyte, back_at, "{lines}\nclose ben day 1 0:00", Trouble {})

  // Only the ten seconds for which she listens in each later stay may go unused, and only her first
  // stay is any the worse for ben.
  fetched = house.tally.traffic.map(traffic => traffic.fetched)
  expect fetched.sum() >= (6000 - 20) * megabyte
  expect fetched[0] >= alone.tally.traffic[0].fetched - household.bedtime() * minute * megabyte
}
