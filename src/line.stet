// What a device can tell about the outside line from the plan.
import ./amounts { Speed }
import ./hours { Hours, Time, minute }
import ./plan { Plan, Stream }
import ./shares { members }

// It's enough for a few pieces, which take up to a minute each at the line's full speed.
const useful_time = 5 * minute

pub data Line { speed: Speed, stream: Stream? }

pub fn Line.new(plan: Plan) -> Line { Line { speed: plan.internet, stream: plan.stream } }

// The most that a device with these hours could fetch from `from` until `until`, within one day.
pub fn Line.capacity(self, hours: Hours, from: Time, until: Time) -> Int {
  whole = @speed * hours.time_awake(from, until)
  stream = @stream else return whole
  whole - stream.speed * hours.time_shared(stream.hours, from, until)
}

// The speed that a device with these hours can count on. If it's hardly ever on without the stream,
// pieces that were cut for the whole line could take it hours, and be lost in each day's shutdown.
pub fn Line.dependable_speed(self, hours: Hours) -> Speed {
  stream = @stream else return @speed
  is_held_back =
    hours.time_together(stream.hours) > 0 and hours.time_without(stream.hours) < useful_time
  if is_held_back { @speed - stream.speed } else { @speed }
}

// The speed that every device can count on, leaving out bystanders.
pub fn dependable_speed_for_all(plan: Plan) -> Speed {
  line = Line(plan)
  var speed = line.speed
  for device, is_member in members(plan) {
    if is_member {
      speed = min(speed, line.dependable_speed(plan.devices[device].hours))
    }
  }

  speed
}
