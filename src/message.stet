// What devices say to each other. There are no acknowledgements: a report gives its sender's whole
// position and is repeated every few seconds, so any message may be lost, repeated or late.
import ./hours { Time }
import ./payload { Payload }

// A request that device `source` send this piece.
pub data Ask { piece: Size, source: Size }

pub data Report {
  sent_at: Time,
  // For each piece, whether the sender has it, checked.
  holds: List<Bool>,
  asking: Ask? = none,
}

pub type Body = report(Frozen<Report>) | piece(number: Size, Payload)

pub data Message { from: Size, to: Size, body: Body }
