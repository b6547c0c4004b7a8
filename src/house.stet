// The simulated home: its devices, their network and the one slow line. Time moves in seconds.
import random
import ./audit { follows, given_on, is_honest, is_issued, received_on, spent_on }
import ./catalog { Catalog }
import ./cutting
import ./device { Device, does_nothing }
import ./hours { Time, day, permits }
import ./message { Message }
import ./network { Faults, Network, happens }
import ./payload
import ./plan { FileSize, Plan }
import ./power { Power, ShutdownRate }
import ./shares { WeekOfShares, share_on, weekly_shares }
import ./shelf
import ./tally { Delivery, Tally }

// What goes wrong in a run. The same seed always gives the same run.
pub data Trouble { seed: Int = 1, network: Faults = Faults {}, shutdowns: ShutdownRate = 0 }

// The stream alone needs more than the allowance on this day, so the run can't go on.
pub data StreamOverAllowance { days_gone: Size }

pub type House {
  pub readonly plan: Plan,
  pub readonly now: Time = 0,
  pub readonly devices: List<Device>,
  pub readonly network: Network,
  // The internet provider's meter, for each day so far. It counts bytes, and never stops any.
  pub readonly meter: List<Size> = [],
  pub readonly tally: Tally,
  pub readonly power: Power,
  line_rng: random.Rng,
}
  // The devices are the plan's, with its hours, free space and closed lids.
  claim @devices.size == @plan.devices.size
  claim every number, device in @devices { device.me == number and device.obeys(@plan) }
  claim @power.closures == @plan.closures
  claim every method { @plan == old @plan }
  // A file that the tally calls ready is whole on that child's device, and stays so.
  claim every delivery in @tally.deliveries {
    if delivery.progress is :ready(_) {
      @devices.get(delivery.device) is some(device) and device.shelf.keeps_whole(delivery.file)
    }
  }
  // No day's downloads exceed the allowance, counting repeats and the stream.
  claim every bytes in @meter { bytes <= @plan.allowance }
  // The rest say why. Today's meter has exactly what the purses paid for, and the stream so far.
  claim @meter.size <= @now / day + 1
  claim (@meter.get(@now / day) else 0)
    == @devices.sum(device => spent_on(device.purse, @now / day))
      + @plan.streamed_on(@now / day, @now % day)
  claim books_agree(@devices, @now / day, weekly_shares(@plan))
  claim every packet in @network.in_flight { is_genuine(packet.message, @devices, @now / day) }

// Each purse started from its share, and has collected no more from another than that one gave it.
spec fn books_agree(devices: [Device], today: Int, shares: [WeekOfShares]) -> Bool {
  shares.size == devices.size and every to, taker in devices {
    is_issued(taker.purse, to, shares)
      and taker.purse.day <= today
      and every from, giver in devices {
        received_on(taker.purse, today, from) <= given_on(giver.purse, today, to)
      }
  }
}

spec fn is_genuine(message: Message, devices: [Device], today: Int) -> Bool {
  message.body is :piece(_, _)
    or (devices.get(message.from) is some(sender) and is_honest(message, sender.purse, today))
}

proof fn spending_is_allowed(devices: [Device], today: Int, shares: [WeekOfShares]) {
  require books_agree(devices, today, shares)
  claim devices.sum(device => spent_on(device.purse, today))
    <= shares.sum(week => share_on(week, today))

  audit.within_shares(devices.map(device => device.purse), today, shares)
}

// However far the stream has got today, it and the devices are within the allowance, unless the
// devices have fetched nothing.
proof fn room_is_left(devices: [Device], plan: Plan, today: Int, seconds: Int) {
  require books_agree(devices, today, weekly_shares(plan))
  require today >= 0 and 0 <= seconds <= day
  claim devices.sum(device => spent_on(device.purse, today))
    <= max(plan.allowance - plan.streamed_on(today, seconds), 0)

  spending_is_allowed(devices, today, weekly_shares(plan))
  if plan.stream is some(stream) { hours.at_most_first_week(stream.hours, today, seconds, day) }
}

// If the summary calls a file ready, the child's device has checked every byte that the plan lists.
pub proof fn ready_means_every_byte(house: House, delivery: Delivery) {
  require house.tally.deliveries.has(delivery) and delivery.progress is :ready(_)
  claim if house.plan.files.get(delivery.file) is some(file) {
    every byte in 0..file.size {
      house.devices[delivery.device].shelf.has_checked_byte(delivery.file, byte)
    }
  }
}

// No device stores more than the free space that the plan gives it.
pub proof fn disks_never_overfill(house: House, number: Size) {
  require number < house.devices.size
  claim house.devices[number].shelf.bytes_stored() <= house.plan.devices[number].free
}

pub fn House.new(plan: Plan, trouble: Trouble) -> House {
  claim result.plan == plan

  House.with_piece_sizes(plan, trouble, cutting.piece_sizes(plan))
}

pub fn House.with_piece_sizes(plan: Plan, trouble: Trouble, piece_sizes: [FileSize]) -> House {
  claim result.plan == plan

  catalog = Catalog(plan.files.map(file => file.size), piece_sizes)
  devices = List.filled_by(plan.devices.size, me => Device(plan, catalog, me))
  network = Network(trouble.network, random.stream(trouble.seed, 0))
  power = Power(plan.closures, trouble.shutdowns, devices.size, random.stream(trouble.seed, 1))
  line_rng = random.stream(trouble.seed, 2)
  House { plan, devices, network, tally: Tally(plan, catalog), power, line_rng }
}

// Runs until every file that fits is ready, or the days are up. It calls `watch` every second.
pub fn simulate_plan(plan: Plan, trouble: Trouble, days: Size, watch: fn(House)) -> House {
  claim if succeeds { result.plan == plan }
  claim if succeeds {
    every bytes in result.meter { bytes <= plan.allowance }
  }

  var house = House(plan, trouble)
  while house.now < days * day and house.tally.is_waiting() {
    house.tick()
    watch(house)
  }

  house
}

// The plan allows the device to be on, and it isn't closed or shut down.
spec fn House.may_work(self, number: Int, now: Int) -> Bool {
  @plan.devices.get(number) is some(listed)
    and permits(listed.hours, now)
    and not @power.is_off(number, now)
}

// Within one second, no device has changed or sent anything unless it may work.
spec fn only_workers_act(before: House, after: House) -> Bool {
  after.now == before.now
    and identical(after.power, before.power)
    and after.plan == before.plan
    and after.devices.size == before.devices.size
    and (every number, device in before.devices {
      before.may_work(number, before.now) or identical(after.devices[number], device)
    })
    and every packet in after.network.in_flight {
      before.network.in_flight.has(packet) or before.may_work(packet.message.from, before.now)
    }
}

pub fn House.tick(edit self) {
  claim never uses Device.receive except [House.fetch]

  // Outside the hours that the plan gives it, a device doesn't change at all.
  claim every number, listed in @plan.devices {
    permits(listed.hours, old @now) or identical(@devices[number], old @devices[number])
  }

  // One that's closed or shut down does nothing either, and neither kind sends anything.
  claim every number, device in @devices {
    @may_work(number, old @now) or does_nothing(old @devices[number], device)
  }

  claim every packet in @network.in_flight {
    (old @network.in_flight).has(packet) or @may_work(packet.message.from, old @now)
  }

  // The stream gets its full speed in its hours, and nothing outside them.
  claim if succeeds {
    @tally.streamed - old @tally.streamed
      == if @plan.stream is some(stream) and permits(stream.hours, old @now) {
        stream.speed
      } else {
        0
      }
  }

  // The meter counts that, and it and the devices together take no more than the line's speed.
  claim @tally.streamed - old @tally.streamed <= @meter.sum() - (old @meter).sum() <= @plan.internet

  // It fails only if the stream by itself has now taken more than the day's allowance.
  claim if fails {
    @plan.streamed_on(old @now / day, old @now % day + 1) > @plan.allowance
  }

  streamed = @plan.streamed_at(@now)
  @meter.grow_to(@now / day + 1, 0)
  @shut_some_down()
  @deliver_arrivals()
  @run_devices()
  @run_line(@plan.internet - streamed)
  @end_second(streamed)
}

// The devices have left room for the stream, so only the stream by itself can go over.
fn House.end_second(edit self, streamed: Size) {
  proved require streamed == @plan.streamed_at(@now)
  claim if fails {
    @plan.streamed_on(old @now / day, old @now % day + 1) > @plan.allowance
  }

  if streamed > 0 {
    today = @now / day
    proof room_is_left(@devices, @plan, today, @now % day + 1)
    if @meter[today] + streamed > @plan.allowance { fail StreamOverAllowance { days_gone: today } }
    @meter[today] += streamed
    @tally.streamed += streamed
  }

  @now += 1
}

fn House.shut_some_down(edit self) {
  claim @now == old @now and identical(@network, old @network)
  claim every number, device in @devices {
    does_nothing(old @devices[number], device)
      and (permits(device.hours, @now) or identical(device, old @devices[number]))
  }

  for number in 0..@devices.size {
    if @power.fails_now(number, @devices[number].hours, @now) {
      @devices[number].lose_power()
      @tally.shutdowns += 1
    }
  }
}

fn House.deliver_arrivals(edit self) {
  claim only_workers_act(old self, self)

  arrivals = @network.arrivals(@now)
  for packet in arrivals {
    invariant every arrival in arrivals { is_genuine(arrival.message, @devices, @now / day) }

    @deliver(packet.message)
  }
}

fn House.deliver(edit self, message: Message) {
  proved require is_genuine(message, @devices, @now / day)
  claim only_workers_act(old self, self)
  claim every number, device in @devices {
    follows(old @devices[number].purse, device.purse, @now / day)
  }

  if not @power.is_on(message.to, @now) { return }
  outcome = @devices[message.to].hear(@now, message) else return
  :piece(piece, payload) = message.body else return
  if outcome == :stored { @tally.count_copy(message.from, message.to, payload.size) }
  @tally.count_outcome(outcome, @devices[message.to], piece, @now)
}

fn House.run_devices(edit self) {
  claim only_workers_act(old self, self)

  for number in 0..@devices.size { @run_device(number) }
}

fn House.run_device(edit self, number: Size) {
  claim only_workers_act(old self, self)

  if not @power.is_on(number, @now) { return }
  for message in @devices[number].act(@now) { @network.send(@now, message) }
}

fn House.is_fetching(self, device: Device) -> Bool {
  device.wants_line(@now) and @power.is_on(device.me, @now)
}

// The devices that are fetching share what the stream leaves of the line's speed, evenly.
fn House.run_line(edit self, speed: Size) {
  claim only_workers_act(old self, self)
  claim 0 <= @meter.sum() - (old @meter).sum() <= speed

  var sharing = @devices.count(device => @is_fetching(device)), capacity: Int = speed
  for number in 0..@devices.size {
    invariant 0 <= capacity <= speed and @meter.sum() - (old @meter).sum() == speed - capacity

    if not @is_fetching(@devices[number]) { continue }
    capacity -= @fetch(number, capacity.ceil_div(sharing))
    sharing -= 1
  }
}

// Returns how many bytes came down the line.
fn House.fetch(edit self, number: Size, capacity: Size) -> Size {
  proved require not @power.is_off(number, @now)
  claim only_workers_act(old self, self)
  claim result <= capacity and @meter.sum() == (old @meter).sum() + result

  // What comes down the line is what the device has just paid for, and so what the meter counts.
  claim Device.receive.calls.size <= 1
  claim before Device.receive(_, _, _, contents) {
    last Device.pay_for_range returned some(paid) and contents.size == paid.size
  }

  range = @devices[number].pay_for_range(@now, capacity) else return 0
  @meter[@now / day] += range.size
  proof room_is_left(@devices, @plan, @now / day, @now % day)
  @tally.count_fetch(number, range)

  piece = @devices[number].shelf.slots[range.piece].piece
  var contents = payload.original(piece.file, piece.start + range.offset, range.size)
  if range.offset == 0 and happens(edit @line_rng, @network.faults.damage) {
    contents = contents.damaged()
  }

  outcome = @devices[number].receive(@now, range, contents)
  @tally.count_outcome(outcome, @devices[number], range.piece, @now)
  range.size
}
