// The story of a run, as told by someone who looks at the house after every second.
import ./amounts { size_text }
import ./hours { Time, day, time_text }
import ./house { House }
import ./weekdays { Weekday }

type State = asleep | working | shut_down

pub type Diary {
  start: Weekday?,
  states: List<State>,
  spent_day: Size? = none,
  pub readonly text: Text = "",
}

pub fn Diary.new(device_count: Size, start: Weekday?) -> Diary {
  Diary { start, states: List.filled(device_count, State.asleep) }
}

fn Diary.note(edit self, now: Time, line: Str) { @text.add("{time_text(now, @start)}  {line}\n") }

fn state_of(house: House, number: Size, now: Time) -> State {
  if not house.devices[number].hours.is_awake(now) { return :asleep }
  if house.power.is_on(number, now) { :working } else { :shut_down }
}

// What the device holds, and how much of that goes out of reach with it.
fn holdings_text(house: House, number: Size) -> Text {
  shelf = house.devices[number].shelf
  var held = 0, unshared = 0
  for piece, slot in shelf.slots {
    if not shelf.has(piece) { continue }
    held += slot.piece.size
    if house.devices.count(device => device.shelf.has(piece)) == 1 { unshared += slot.piece.size }
  }

  if unshared == 0 { return size_text(held) }
  "{size_text(held)}, of which {size_text(unshared)} is on no other device"
}

pub fn Diary.observe(edit self, house: House) {
  now = house.now - 1
  for number, device in house.plan.devices {
    state = state_of(house, number, now)
    before = replace(edit @states[number], state)
    if state == before { continue }
    match (before, state) {
      (:asleep, :working) => @note(now, "{device.name} comes on")
      (_, :working) => @note(now, "{device.name} is back")
      (:working, :asleep) =>
        @note(now, "{device.name} goes to bed with {holdings_text(house, number)}")
      (:working, _) => @note(now, "{device.name} shuts down with {holdings_text(house, number)}")
      (_, :shut_down) => @note(now, "{device.name} stays off")
      (_, :asleep) => {}
    }
  }

  for delivery in house.tally.deliveries {
    if delivery.progress != :ready(now) { continue }
    (file, device) = (house.plan.files[delivery.file], house.plan.devices[delivery.device])
    @note(now, "{file.name} is ready for {device.name}")
  }

  today = now / day
  if house.meter[today] == house.plan.allowance and @spent_day != today {
    @spent_day = today
    @note(now, "today's allowance is used up")
  }
}
