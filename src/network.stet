// The simulated network inside the house. A message takes a second, if nothing goes wrong.
import random
import ./hours { Time, hour }
import ./message { Message }

pub type Percent = Int where 0 <= it <= 100
pub type Delay = Int where 0 <= it <= hour

pub data Faults {
  drop: Percent = 0,
  repeat: Percent = 0,
  // Only pieces are damaged. A damaged report would fail its packet's checksum, and count as a
  // drop.
  damage: Percent = 0,
  // The most extra seconds that a message takes.
  delay: Delay = 0,
}

pub data Packet { due: Time, message: Message }

pub type Network {
  pub readonly faults: Faults,
  rng: random.Rng,
  pub readonly in_flight: List<Packet> = [],
  pub readonly dropped: Int = 0,
}

pub fn Network.new(faults: Faults, rng: random.Rng) -> Network { Network { faults, rng } }

pub fn happens(edit rng: random.Rng, percent: Percent) -> Bool { rng.below(100) < percent }

pub fn Network.send(edit self, now: Time, take message: Message) {
  // The network never forges a report.
  claim every packet in @in_flight {
    (old @in_flight).has(packet)
      or packet.message == old message
      or packet.message.body is :piece(_, _)
  }

  claim every packet in @in_flight {
    (old @in_flight).has(packet) or packet.message.from == old message.from
  }

  if happens(edit @rng, @faults.drop) {
    @dropped += 1
    return
  }

  if message.body is :piece(number, payload) and happens(edit @rng, @faults.damage) {
    message.body = :piece(number, payload.damaged())
  }

  if happens(edit @rng, @faults.repeat) { @launch(now, message) }
  @launch(now, message)
}

fn Network.launch(edit self, now: Time, take message: Message) {
  due = now + 1 + @rng.between(0, @faults.delay)
  @in_flight.push(Packet { due, message })
}

// Removes and returns the packets that arrive now.
pub fn Network.arrivals(edit self, now: Time) -> List<Packet> {
  arrived = @in_flight.filter(packet => packet.due <= now)
  @in_flight.retain(packet => packet.due > now)
  arrived
}
