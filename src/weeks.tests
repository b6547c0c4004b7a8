// Generated households whose hours differ from day to day, with an onlooker who checks the rules as
// they run. It works out the hours from the generated numbers, and not with the devices' code.
import ./helpers { Chance, Span, megabyte }
import ./hours { day, minute }
import ./house { House, Trouble }
import ./network { Faults }
import ./plan { parse }

const day_names = ["mon", "tue", "wed", "thu", "fri", "sat", "sun"]

// Monday is 0.
pub type DayOfWeek = Int where 0 <= it < 7
type Minutes = Int where 0 <= it < 10

// Begins in the ten minutes before midnight or after it, on `first` and some days that follow.
pub data Visit {
  first: DayOfWeek,
  more_days: DayOfWeek,
  wakes: Minutes,
  extra: Minutes,
  kind: Kind,
}

pub type Kind = late | early | all_day

pub data Laptop { visit: Visit, other_visit: Visit? }

fn Laptop.visits(self) -> List<Visit> {
  if @other_visit is some(other) { [@visit, other] } else { [@visit] }
}

fn Visit.from(self) -> Int {
  match @kind {
    :late => day - (1 + @wakes) * minute
    :early => @wakes * minute
    :all_day => 0
  }
}

fn Visit.length(self) -> Int {
  if @kind == :all_day { day } else { (1 + @extra) * minute }
}

fn Visit.text(self) -> Text {
  range = if @more_days == 0 { "" } else { "-{day_names[(@first + @more_days) % 7]}" }
  window = if @kind == :all_day {
    "always"
  } else {
    Span { from: @from(), until: @from() + @length() }.window()
  }

  "{day_names[@first]}{range} {window}"
}

pub fn Laptop.is_allowed_on(self, start: DayOfWeek, now: Int) -> Bool {
  @visits().any(visit => {
    since_first = (start * day + now - visit.first * day - visit.from()).floor_mod(7 * day)
    since_first / day <= visit.more_days and since_first % day < visit.length()
  })
}

fn Laptop.hours_text(self) -> Text { @visits().map(visit => visit.text()).join(" ") }

// The devices are named d0, d1 and so on.
pub fn plan_lines(start: DayOfWeek, laptops: [Laptop]) -> Text {
  var text = "start {day_names[start]}\ninternet 40Mbit\n"
  for number, laptop in laptops {
    text += "device d{number} free 1GB hours {laptop.hours_text()}\n"
  }

  text
}

type Megabytes = Int where 1 <= it <= 100

// The first two want the file.
data Household {
  start: DayOfWeek,
  laptops: [Laptop; 3],
  size: Megabytes,
  allowance: Megabytes,
  drop: Chance<40>,
  damage: Chance<40>,
  delay: Chance<40>,
  shutdowns: Chance<40>,
  seed: u8,
}

fn Household.allowed_bytes(self) -> Int { (100 + @allowance) * megabyte }

fn Household.house(self, allowance: Int, last_line: Str = "") -> House {
  lines = "allowance {allowance}B\nfile game {50 + @size}MB for d0 d1\n{last_line}"
  network = Faults { drop: @drop, repeat: @drop, damage: @damage / 4, delay: @delay / 4 }
  trouble = Trouble { seed: @seed, network, shutdowns: @shutdowns }
  House(parse(plan_lines(@start, @laptops) + lines), trouble)
}

// Hours begin and end on the minute. The onlooker looks at each of those in the 20 minutes either
// side of midnight, and once in between.
fn seconds_to_next_look(now: Int) -> Int {
  if now % day == 20 * minute { day - 40 * minute } else { minute }
}

fn watch(household: Household) {
  var house = household.house(household.allowed_bytes())
  while house.tally.is_waiting() and house.now < 200 * day {
    before = copy house
    for _ in 0..seconds_to_next_look(house.now) { house.tick() }
    for number, laptop in household.laptops {
      if laptop.is_allowed_on(household.start, before.now) { continue }
      expect house.devices[number] == before.devices[number]
      expect house.tally.traffic[number].fetched == before.tally.traffic[number].fetched
    }
  }

  expect not house.tally.is_waiting()
  expect house.meter.all(bytes => bytes <= household.allowed_bytes())
}

test "whatever fails, each day's hours and allowance are kept, and the file gets ready" (
  household: Household,
) {
  set_time_limit(120s)
  watch(household)
}

test "laptops that are each on one day a week get their file, with or without a desktop" {
  set_time_limit(120s)
  visit = Visit { first: 5, more_days: 0, wakes: 2, extra: 5, kind: :late }
  helper = each(visit, Visit { ..visit, more_days: 6, kind: :all_day })
  laptop = Laptop { visit, other_visit: none }
  watch(Household {
    start: 6,
    laptops: [
      laptop,
      Laptop { ..laptop, visit: Visit { ..visit, first: 1 } },
      Laptop { ..laptop, visit: helper },
    ],
    size: 100,
    allowance: 1,
    drop: 40,
    damage: 40,
    delay: 40,
    shutdowns: 40,
    seed: 1,
  })
}

const line_speed = 5_000_000

type Percent = Int where 1 <= it <= 90

// The television keeps hours as a laptop does. The allowance has room for its busiest day.
fn watch_with_stream(household: Household, television: Laptop, percent: Percent) {
  speed = line_speed * percent / 100
  minutes = List.filled_by(7 * 1440, at => television.is_allowed_on(household.start, at * minute))
  daily = List.filled_by(7, today => minutes[today * 1440..][..1440].count(is_on => is_on))
  most_minutes = daily.max() else panic("a week has days")
  allowance = household.allowed_bytes() + most_minutes * minute * speed

  stream_line = "stream {400 * percent}kbit hours {television.hours_text()}"
  var house = household.house(allowance, stream_line), streamed = 0
  while house.tally.is_waiting() and house.now < 400 * day {
    (today, is_streaming) = (house.now / day, minutes[house.now / minute % minutes.size])
    (before, due) = (house.meter.get(today) else 0, if is_streaming { speed } else { 0 })
    house.tick()
    streamed += due
    expect due <= house.meter[today] - before <= line_speed and house.tally.streamed == streamed
  }

  expect not house.tally.is_waiting()
  expect house.meter.all(bytes => bytes <= allowance)
  expect house.meter.sum() == streamed + house.tally.traffic.sum(traffic => traffic.fetched)
}

test "whatever fails, a stream gets its speed within the line and the allowance" (
  household: Household,
  television: Laptop,
  percent: Percent,
) {
  set_time_limit(120s)
  watch_with_stream(household, television, percent)
}
