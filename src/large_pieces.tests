// Generated households whose pieces are large, as they are in an enormous download. One may take
// minutes to copy and days to pay for, so it outlasts a stay.
import ./helpers { Chance, Span, clock, megabyte }
import ./hours { day }
import ./house { House, Trouble }
import ./network { Faults }
import ./plan { parse }

const piece_size = 50 * megabyte

type Minutes = Int where 0 <= it < 10
type Pieces = Int where 1 <= it <= 2
type Megabits = Int where 1 <= it <= 4
type Megabytes = Int where 20 <= it <= 60

// A break is a bedtime in each day, or a closed lid on the first.
type Reason = bedtime | lid

// Generated numbers tend to be small, and that should mean a short break and a long stay after it.
data Break { after: Minutes, extra: Minutes, reason: Reason }
data Laptop { wakes: Minutes, early: Minutes, pause: Break?, wants: [Bool; 2] }

// There's also a desktop, which is on for the first half hour and wants both files.
data Household {
  laptop: Laptop,
  others: [Laptop?; 2],
  sizes: [Pieces; 2],
  wifi: Megabits,
  tight_allowance: Megabytes?,
  drop: Chance<20>,
  damage: Chance<20>,
  delay: Chance<20>,
  seed: u8,
}

fn Laptop.stay(self) -> Span { Span.of_minutes(2 + @wakes, 12 + @wakes - @early) }

// It's none if the laptop's stay ends before it would be back.
fn Laptop.break_for(self, reason: Reason) -> Span? {
  pause = try @pause
  from = 1 + pause.after
  away = Span.of_minutes(from, from + 1 + pause.extra, start: @stay().from)
  if pause.reason == reason and away.until < @stay().until { away } else { none }
}

fn Laptop.is_on(self, now: Int) -> Bool {
  if @break_for(:lid) is some(closed) and closed.covers(now) { return false }
  if @break_for(:bedtime) is some(asleep) and asleep.covers(now % day) { return false }
  @stay().covers(now % day)
}

fn Laptop.plan_lines(self, name: Str) -> Text {
  gap = @break_for(:bedtime).map(asleep => "{clock(asleep.from)} {clock(asleep.until)}-") else ""
  line = "device {name} free 1GB hours {clock(@stay().from)}-{gap}{clock(@stay().until)}\n"
  closed = @break_for(:lid) else return line
  line + closed.close_line(name)
}

fn Household.laptops(self) -> List<Laptop> {
  [Laptop { ..@laptop, wants: [true, true] }] + @others.filter_map(laptop => laptop)
}

fn Household.start(self) -> House {
  var text = "allowance {@tight_allowance else 1000}MB\ninternet 40Mbit\nwifi {@wifi}Mbit\n"
  var wanted_by = ["", ""].map(names => copy names)
  for number, laptop in @laptops() {
    text += laptop.plan_lines("d{number}")
    for file, is_wanted in laptop.wants {
      if is_wanted { wanted_by[file] += " d{number}" }
    }
  }

  text += "device desktop free 1GB hours 0:00-0:30\n"
  for file, names in wanted_by {
    text += "file f{file} {@sizes[file] * piece_size}B for desktop{names}\n"
  }

  network = Faults { drop: @drop, damage: @damage, delay: @delay }
  House.with_piece_sizes(parse(text), Trouble { seed: @seed, network }, [piece_size; 2])
}

test "a laptop is on for the whole of each copy, and every file gets ready" (household: Household) {
  set_time_limit(120s)
  laptops = household.laptops()
  seconds_to_copy = piece_size * 8 / (household.wifi * 1_000_000)
  var house = household.start()
  var received = List.filled(laptops.size, 0)
  while house.tally.is_waiting() and house.now < 200 * day {
    house.tick()
    for number, laptop in laptops {
      before = replace(edit received[number], house.tally.traffic[number].received)
      if received[number] == before { continue }
      expect every time in house.now - seconds_to_copy..house.now { laptop.is_on(time) }
    }
  }

  expect not house.tally.is_waiting()
}
