// Sudden shutdowns in the simulation: those that the plan lists, and random ones.
import random
import ./hours { Hours, Time, day, hour, minute }
import ./plan { Closure }

// How often a device would shut down, on average, if it were on for a whole day.
pub type ShutdownRate = Int where 0 <= it <= day

pub type Power {
  pub readonly closures: List<Closure>,
  rate: ShutdownRate,
  rng: random.Rng,
  // When each device comes back from its latest random shutdown.
  back_at: List<Time>,
}

pub fn Power.new(
  closures: [Closure],
  rate: ShutdownRate,
  device_count: Size,
  rng: random.Rng,
) -> Power {
  Power { closures: copy closures, rate, rng, back_at: List.filled(device_count, Time(0)) }
}

// The device's lid is closed, or it hasn't come back from a random shutdown.
pub spec fn Power.is_off(self, device: Int, now: Int) -> Bool {
  now < (@back_at.get(device) else 0) or any closure in @closures {
    closure.device == device and closure.from <= now < (closure.until else now + 1)
  }
}

pub fn Power.is_on(self, device: Size, now: Time) -> Bool {
  claim result == not @is_off(device, now)

  now >= @back_at[device] and not @closures.any(closure => {
    closure.device == device
      and closure.from <= now
      and (closure.until is not some(end) or now < end)
  })
}

// Call this once a second. It returns whether the device goes off while it's working.
pub fn Power.fails_now(edit self, device: Size, hours: Hours, now: Time) -> Bool {
  claim if result { hours.is_awake(now) }

  if not hours.is_awake(now) { return false }
  if not @is_on(device, now) {
    return now > 0 and hours.is_awake(now - 1) and @is_on(device, now - 1)
  }

  if @rng.below(day) >= @rate { return false }
  @back_at[device] = now + @rng.between(minute, hour)
  true
}
