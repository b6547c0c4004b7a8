// What devices say to each other. There are no acknowledgements: a report gives its sender's whole
// position and is repeated every few seconds, so any message may be lost, repeated or late.
import ./hours { Time }
import ./payload { Payload }
import ./purse { Statement }

// A request that device `source` send these pieces, with the most urgent first.
pub data Ask { pieces: List<Size>, source: Size }

// How much of a piece has come from outside so far.
pub data Fetching { piece: Size, bytes: Size }

// A piece that a device is partway through sending.
pub data Sending { to: Size, piece: Size }

pub data Report {
  sent_at: Time,
  // For each piece, whether the sender has it, checked.
  holds: List<Bool>,
  asking: Ask? = none,
  // Requests for help, to devices with nothing else to send, while the main one isn't enough.
  also_asking: List<Ask> = [],
  sending: Sending? = none,
  fetching: Fetching? = none,
  // Whether it has a use for more allowance.
  is_hungry: Bool = false,
  statement: Statement = Statement {},
}

pub fn Report.has_or_fetches(self, piece: Size) -> Bool {
  @holds[piece] or @fetching?.piece == piece
}

// The first piece of its main request, if that went to the holder.
pub fn Report.next_from(self, holder: Size) -> Size? {
  if @asking is some(ask) and ask.source == holder { ask.pieces.first() } else { none }
}

pub fn Report.help_asked_of(self, helper: Size) -> [Size] {
  ask = @also_asking.first_where(ask => ask.source == helper) else return []
  ask.pieces
}

pub fn Report.asks(self, holder: Size) -> Bool {
  @asking?.source == holder or @also_asking.any(ask => ask.source == holder)
}

// The piece is the next that its sender wants from some device other than `holder`.
pub fn Report.asks_another_for(self, holder: Size, piece: Size) -> Bool {
  (@asking is some(main) and main.source != holder and main.pieces.first() == piece)
    or @also_asking.any(ask => ask.source != holder and ask.pieces.first() == piece)
}

// Both have their sender asking the same devices, and sending to the same one.
pub fn Report.has_same_partners(self, other: Report) -> Bool {
  @asking?.source == other.asking?.source
    and @sending?.to == other.sending?.to
    and @also_asking.size == other.also_asking.size
    and every at, ask in @also_asking { ask.source == other.also_asking[at].source }
}

pub type Body = report(Frozen<Report>) | piece(number: Size, Payload)

pub data Message { from: Size, to: Size, body: Body }
