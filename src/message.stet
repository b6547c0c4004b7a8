// What devices say to each other. There are no acknowledgements: a report gives its sender's whole
// position and is repeated every few seconds, so any message may be lost, repeated or late.
import ./hours { Time }
import ./payload { Payload }
import ./purse { Statement }
import ./requests { Requests }

// How much of a piece has come from outside so far.
pub data Fetching { piece: Size, bytes: Size }

// A piece that a device is partway through sending.
pub data Sending { to: Size, piece: Size }

pub data Report {
  sent_at: Time,
  // For each piece, whether the sender has it, checked.
  holds: List<Bool>,
  requests: Requests = Requests {},
  sending: Sending? = none,
  fetching: Fetching? = none,
  // Whether it has a use for more allowance.
  is_hungry: Bool = false,
  statement: Statement = Statement {},
}

pub fn Report.has_or_fetches(self, piece: Size) -> Bool {
  @holds[piece] or @fetching?.piece == piece
}

// Both have their sender asking the same devices, and sending to the same one.
pub fn Report.has_same_partners(self, other: Report) -> Bool {
  @sending?.to == other.sending?.to and @requests.has_same_sources(other.requests)
}

pub type Body = report(Frozen<Report>) | piece(number: Size, Payload)

pub data Message { from: Size, to: Size, body: Body }
