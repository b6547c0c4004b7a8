// The simulated home: its devices, their network and the one slow line. Time moves in seconds.
import random
import ./catalog { Catalog, piece_size_for }
import ./device { Device }
import ./hours { Time, day }
import ./message { Message }
import ./network { Faults, Network }
import ./payload
import ./plan { Plan }
import ./tally { Tally }

// What goes wrong in a run. The same seed always gives the same run.
pub data Trouble { seed: Int = 1, network: Faults = Faults {} }

pub type House {
  pub readonly plan: Plan,
  pub readonly now: Time = 0,
  pub readonly devices: List<Device>,
  pub readonly network: Network,
  // The internet provider's meter, for each day so far. It counts bytes, and never stops any.
  pub readonly meter: List<Size> = [],
  pub readonly tally: Tally,
}

pub fn House.new(plan: Plan, trouble: Trouble) -> House {
  sizes = plan.files.map(file => file.size)
  catalog = Catalog(sizes, piece_size_for(sizes.sum(), plan.internet, plan.wifi))
  devices = List.filled_by(plan.devices.size, me => Device(plan, catalog, me))
  network = Network(trouble.network, random.new(trouble.seed))
  House { plan, devices, network, tally: Tally(plan, catalog) }
}

// Runs until every file that fits is ready, or the days are up.
pub fn simulate_plan(plan: Plan, trouble: Trouble, days: Size) -> House {
  var house = House(plan, trouble)
  while house.now < days * day and house.tally.is_waiting() { house.tick() }
  house
}

pub fn House.tick(edit self) {
  if @now % day == 0 { @meter.push(0) }
  for packet in @network.arrivals(@now) { @deliver(packet.message) }
  for number in 0..@devices.size { @run_device(number) }
  @run_line()
  @now += 1
}

fn House.deliver(edit self, message: Message) {
  outcome = @devices[message.to].hear(@now, message)
  if outcome == :stored and message.body is :piece(_, payload) {
    @tally.count_copy(message.from, message.to, payload.size)
    note_progress(edit @tally, @devices[message.to], @now)
  }
}

fn House.run_device(edit self, number: Size) {
  for message in @devices[number].act(@now) { @network.send(@now, message) }
}

// The devices that are fetching share the line's speed evenly.
fn House.run_line(edit self) {
  var sharing = @devices.count(device => device.wants_line(@now)), capacity: Int = @plan.internet
  for number in 0..@devices.size {
    if not @devices[number].wants_line(@now) { continue }
    capacity -= @fetch(number, capacity.ceil_div(sharing))
    sharing -= 1
  }
}

// Returns how many bytes came down the line.
fn House.fetch(edit self, number: Size, capacity: Size) -> Size {
  range = @devices[number].request(@now, capacity) else return 0
  piece = @devices[number].shelf.slots[range.piece].piece
  contents = payload.original(piece.file, piece.start + range.offset, range.size)
  @meter[@now / day] += contents.size
  @tally.count_fetch(number, range)
  if @devices[number].receive(@now, range, contents) == :stored {
    note_progress(edit @tally, @devices[number], @now)
  }

  contents.size
}

fn note_progress(edit tally: Tally, device: Device, now: Time) {
  for edit delivery in tally.deliveries {
    if delivery.device != device.me or delivery.progress is not :waiting(_) { continue }
    delivery.progress = if device.shelf.is_ready(delivery.file) {
      :ready(now)
    } else {
      :waiting(device.shelf.checked_bytes(delivery.file))
    }
  }
}
