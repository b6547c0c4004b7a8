// The rules that one device follows. It knows the plan and the time, and nothing of the simulation.
import ./catalog { Catalog }
import ./hours { Hours, Time, day }
import ./payload { Payload }
import ./plan { Plan }
import ./purse { Purse }
import ./shelf { Outcome, Shelf }

// The bytes of a piece that a device has paid for, and asks the outside server to send.
pub data Range { piece: Size, offset: Size, size: Size }

pub type Device {
  pub readonly hours: Hours,
  pub readonly shelf: Shelf,
  pub readonly purse: Purse,
  fetching: Size? = none,
}

pub fn Device.new(plan: Plan, catalog: Catalog, me: Size) -> Device {
  Device {
    hours: plan.devices[me].hours,
    shelf: Shelf(catalog, plan.files_kept_by(me), plan.devices[me].free),
    purse: Purse(me, plan.devices.size, plan.allowance),
  }
}

// Runs once a second.
pub fn Device.act(edit self, now: Time) {
  if not @hours.is_awake(now) { return }
  @purse.turn_to(now / day)
  if @fetching is none {
    @fetching = @shelf.slots.find_where(slot => slot.is_own and slot.contents is not :checked(_))
  }
}

pub fn Device.wants_line(self, now: Time) -> Bool {
  @hours.is_awake(now) and @fetching is not none and @purse.day == now / day and @purse.balance > 0
}

// Pays for as many of the bytes that the line can bring in this second as it can use.
pub fn Device.request(edit self, now: Time, capacity: Size) -> Range? {
  if not @wants_line(now) { return none }
  piece = try @fetching
  offset = @shelf.partial(piece).size
  size = min(min(capacity, @purse.balance), @shelf.slots[piece].piece.size - offset)
  @purse.spend(size)
  Range { piece, offset, size }
}

pub fn Device.receive(edit self, now: Time, range: Range, payload: Payload) -> Outcome {
  if not @hours.is_awake(now) { return :unwanted }
  outcome = @shelf.append(range.piece, payload)
  if outcome != :unfinished { @fetching = none }
  outcome
}
