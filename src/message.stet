// What devices say to each other. There are no acknowledgements: a report gives its sender's whole
// position and is repeated every few seconds, so any message may be lost, repeated or late.
import ./hours { Time }
import ./payload { Payload }
import ./purse { Statement }

// A request that device `source` send these pieces, with the most urgent first.
pub data Ask { pieces: List<Size>, source: Size }

// How much of a piece has come from outside so far.
pub data Fetching { piece: Size, bytes: Size }

pub data Report {
  sent_at: Time,
  // For each piece, whether the sender has it, checked.
  holds: List<Bool>,
  asking: Ask? = none,
  fetching: Fetching? = none,
  // Whether it has a use for more allowance.
  is_hungry: Bool = false,
  statement: Statement = Statement {},
}

pub fn Report.has_or_fetches(self, piece: Size) -> Bool {
  @holds[piece] or @fetching?.piece == piece
}

pub type Body = report(Frozen<Report>) | piece(number: Size, Payload)

pub data Message { from: Size, to: Size, body: Body }
