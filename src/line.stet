// What a device can tell about the outside line from the plan.
import ./amounts { Speed }
import ./hours { Hours, Time }
import ./plan { Stream }

pub data Line { speed: Speed, stream: Stream? }

// The most that a device with these hours could fetch from `from` until `until`, within one day.
pub fn Line.capacity(self, hours: Hours, from: Time, until: Time) -> Int {
  whole = @speed * hours.time_shared(hours, from, until)
  stream = @stream else return whole
  whole - stream.speed * hours.time_shared(stream.hours, from, until)
}
