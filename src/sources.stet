// Which holders a device asks. Every report says whom its sender is asking and sending to, so each
// device can tell who is busy, and who is ahead of it in a holder's queue.
import ./peer { Neighbor }
import ./requests { Request, Requests }
import ./sharing { copies }

// The device that's choosing, and its requests so far.
pub data Asker { me: Size, holds: [Bool], requests: read Requests }

// The taker's report is the first to show that a copy has ended.
fn is_sending_to(holder: Neighbor, taker: Neighbor) -> Bool {
  holder.report.sending is some(sending)
    and sending.to == taker.number
    and not taker.has(sending.piece)
}

// The holder is sending to a neighbor, or has a neighbor's main request.
pub fn is_busy(holder: Neighbor, neighbors: [Neighbor]) -> Bool {
  neighbors.any(
    rival => rival.report.requests.is_main_source(holder.number) or is_sending_to(holder, rival)
  )
}

// No neighbor is asking the holder for anything, or being sent anything by it.
pub spec fn is_unasked(holder: Neighbor, neighbors: [Neighbor]) -> Bool {
  every rival in neighbors {
    rival.report.requests.main?.source != holder.number
      and holder.report.sending?.to != rival.number
      and every request in rival.report.requests.help { request.source != holder.number }
  }
}

// The holder isn't busy, or helping another. Of two that turn to it together, the first in the plan
// stays.
pub fn Asker.finds_free(self, holder: Neighbor, neighbors: [Neighbor]) -> Bool {
  not is_busy(holder, neighbors) and not neighbors.any(rival => {
    rival.report.requests.is_source(holder.number)
      and (rival.number < @me or not @requests.is_helper(holder.number))
  })
}

// One of the rivals wants a piece from the holder next that fewer devices have than this one.
spec fn Asker.is_outranked_at(
  self,
  holder: Neighbor,
  piece: Size,
  rivals: [Neighbor],
  neighbors: [Neighbor],
) -> Bool {
  any rival in rivals {
    rival.report.requests.asked_of(holder.number, :main).first() is some(next)
      and @holder_count(next, neighbors) < @holder_count(piece, neighbors)
  }
}

// The holder with the shortest queue for the piece.
pub fn Asker.choose_source(
  self,
  piece: Size,
  holders: [Neighbor],
  neighbors: [Neighbor],
) -> Neighbor? {
  claim match result {
    some(source) => holders.has(source)
    none => holders.is_empty()
  }

  // While any holder is free, it never waits behind a request for a rarer piece.
  claim if result is some(source) and any holder in holders { is_unasked(holder, neighbors) } {
    not @is_outranked_at(source, piece, neighbors, neighbors)
  }

  if holders.size == 1 { return holders[0] }
  best = try holders.map(holder => @rank(holder, piece, neighbors)).min()
  tied = holders.filter(holder => @rank(holder, piece, neighbors) == best)
  @break_tie(tied, piece, neighbors)
}

// It prefers the holder that stays up longest, which leaves the others free. But on leaving a queue
// it goes on down that order and round again, so that it can't go back and forth between two that
// are often busy. Those who leave together spread out.
fn Asker.break_tie(self, tied: [Neighbor], piece: Size, neighbors: [Neighbor]) -> Neighbor {
  claim tied.has(result)

  left = neighbors.first_where(source => @is_settled_with(source, piece, neighbors))
  in_turn = tied.sorted_by(
    holder => (left is some(source) and place(holder) < place(source), place(holder))
  )
  in_turn[if left is some(source) { @others_leaving(source, neighbors) % tied.size } else { 0 }]
}

fn place(holder: Neighbor) -> (Int, Size) { (-holder.time_left, holder.number) }

// How many may be leaving the queue ahead of it, in this same second. The first one stays.
fn Asker.others_leaving(self, source: Neighbor, neighbors: [Neighbor]) -> Size {
  ahead = neighbors.count(
    rival => rival.number < @me and rival.report.requests.is_main_source(source.number)
  )
  max(ahead - 1, 0)
}

// What counts against a holder, with the worst first.
data Rank {
  // Those who ask it for rarer pieces, which it will send for as long as they ask.
  rarer: Size = 0,
  // Others who would have a turn first.
  ahead: Size = 0,
  // Changing holders costs a few seconds.
  is_change: Bool,
  is_shared: Bool,
}

Rank is Ordered

fn Asker.rank(self, holder: Neighbor, piece: Size, neighbors: [Neighbor]) -> Rank {
  claim (result.rarer > 0) == @is_outranked_at(holder, piece, neighbors, neighbors)

  var rank = Rank {
    is_change: not @is_settled_with(holder, piece, neighbors)
      and not @requests.is_helper(holder.number),
    is_shared: not @finds_free(holder, neighbors),
  }

  ours = @holder_count(piece, neighbors)
  for rival in neighbors {
    asked = rival.report.requests.asked_of(holder.number, :main)
    theirs = asked.first().map(next => @holder_count(next, neighbors))

    // Of those in one queue, the first in the plan counts as ahead, so that they don't all leave.
    came_first = not @requests.is_main_source(holder.number) or rival.number < @me
    if theirs is some(count) and count < ours {
      rank.rarer += 1
    } else if (theirs == ours and came_first) or is_sending_to(holder, rival) {
      rank.ahead += 1
    }
  }

  rank
}

// The holder has its main request, and not just for pieces that would go out of reach sooner.
fn Asker.is_settled_with(self, holder: Neighbor, piece: Size, neighbors: [Neighbor]) -> Bool {
  @requests.main is some(main)
    and main.source == holder.number
    and time_in_reach(piece, neighbors) <= time_in_reach(main.pieces[0], neighbors)
}

fn time_in_reach(piece: Size, neighbors: [Neighbor]) -> Int {
  sharing.last_holder(piece, neighbors)?.time_left else 0
}

fn Asker.holder_count(self, piece: Size, neighbors: [Neighbor]) -> Int {
  copies(piece, neighbors) + if @holds.get(piece) == true { 1 } else { 0 }
}

// One of these free holders, and if possible not the main request's source.
pub fn Asker.choose_helper(self, holders: [Neighbor], main: Request) -> Neighbor {
  claim holders.has(result)

  best = holders.min_by(
    holder => (
      holder.number == main.source,
      not @requests.is_helper(holder.number),
      -holder.time_left,
    )
  )
  best else panic("a helper is chosen only for a piece that one has")
}

// The pieces that a neighbor is sending it, and that it might otherwise ask a second holder for.
pub fn already_coming(me: Size, neighbors: [Neighbor]) -> List<Size> {
  neighbors.filter_map(sender => {
    sending = try sender.report.sending
    if sending.to == me and copies(sending.piece, neighbors) > 1 { sending.piece } else { none }
  })
}
