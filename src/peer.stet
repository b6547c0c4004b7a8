// What a device knows about one of the others: its hours from the plan, and its latest report.
import ./hours { Hours, Time, day, minute, permits }
import ./message { Report }
import ./requests { RequestKind }

// A report is due this often, and sooner if there's news.
pub const report_interval = 5

// A device that's silent for this long is taken to be off.
const silence_limit = 6 * report_interval

// How long to wait for a device that should be on, before taking over its pieces.
const patience = 15 * minute

// The silence that makes one of two devices missing to the other: the fewest whole days longer than
// their hours ever keep them apart.
pub fn silence_until_missing(ours: Hours, theirs: Hours) -> Int {
  claim result >= 24 * 60 * 60
  claim if ours is not :weekly(_, _) { result == 24 * 60 * 60 }

  (ours.time_apart(theirs) / day + 1) * day
}

pub data Peer {
  number: Size,
  hours: Hours,
  // Whether the two are ever on together for long enough to copy a piece. A copy can't be carried
  // over a bedtime, as a fetch can.
  is_in_reach: Bool,
  // It's taken to be missing once it hasn't been heard from for this long.
  missing_after: Int,
  // For each piece, whether the peer keeps it and is in reach.
  can_use: Frozen<List<Bool>>,
  report: Frozen<Report>,
  // When that report arrived.
  heard_at: Time? = none,
  // When any message from it last arrived, or else the start of the run.
  silent_since: Time = 0,
  // When this device last began to send it a piece.
  served_at: Time = 0,
  // When each piece was sent that's too recent for its report to show.
  on_the_way: Map<Size, Time> = Map(),
}

// A peer that's on right now.
pub data Neighbor { number: Size, time_left: Int, report: Frozen<Report> }

pub fn Neighbor.has(self, piece: Size) -> Bool { @report.holds.get(piece) == true }

pub fn Peer.new(
  number: Size,
  hours: Hours,
  is_in_reach: Bool,
  missing_after: Int,
  take can_use: List<Bool>,
) -> Peer {
  blank = Report { sent_at: 0, holds: List.filled(can_use.size, false) }
  Peer {
    number,
    hours,
    is_in_reach,
    missing_after,
    can_use: Frozen.of(can_use),
    report: Frozen.of(blank),
  }
}

pub fn Peer.needs(self, piece: Size) -> Bool { @can_use.value[piece] and not @report.holds[piece] }

// Marks each piece that it needs. That's much quicker than asking about them one by one.
pub fn Peer.mark_needs(self, edit marks: [Bool]) {
  can_use = @can_use.value[..marks.size]
  holds = @report.holds[..marks.size]
  for piece, edit mark in marks { mark = mark or (can_use[piece] and not holds[piece]) }
}

pub fn Peer.is_missing(self, now: Time) -> Bool { now - @silent_since >= @missing_after }

// It needs the piece, and hasn't been silent for long enough to be missing.
pub spec fn Peer.is_waiting_for(self, piece: Size, now: Int) -> Bool {
  @can_use.value.get(piece) == true
    and @report.holds.get(piece) == false
    and now < @silent_since + @missing_after
}

pub fn Peer.is_present(self, now: Time) -> Bool {
  claim result == @is_on(now)

  @heard_at is some(heard) and now - heard <= silence_limit and @hours.is_awake(now)
}

// As far as a device can tell, the peer is on: it's in its hours, and was heard in the last 30 s.
pub spec fn Peer.is_on(self, now: Int) -> Bool {
  permits(@hours, now) and @heard_at is some(heard) and now <= heard + 30
}

// The peer is on, and has said that it has the piece.
pub spec fn Peer.offers(self, piece: Int, now: Int) -> Bool {
  @is_on(now) and @report.holds.get(piece) == true
}

// Its latest report has it fetching the piece, and it hasn't had a bedtime since.
pub spec fn Peer.is_still_fetching(self, piece: Size, now: Time) -> Bool {
  @report.fetching?.piece == piece
    and every second in @report.sent_at..=now { permits(@hours, second) }
}

// It has the piece, or is fetching it. One that it took to bed unfinished doesn't count.
pub fn Peer.will_have(self, piece: Size, now: Time) -> Bool {
  claim if result {
    @report.holds.get(piece) == true or @is_still_fetching(piece, now)
  }

  @report.holds[piece]
    or (@report.fetching?.piece == piece
      and now < @report.sent_at + @hours.time_left(@report.sent_at))
}

// Whether this absent peer is due back in time, and can be expected to come.
pub fn Peer.is_worth_waiting_for(self, now: Time, time_left: Int, seconds_needed: Int) -> Bool {
  silence = now - (@heard_at else return false)
  if silence >= @missing_after { return false }
  if silence >= patience and @hours.time_left(now - patience) > patience { return false }
  @is_due(now, time_left, seconds_needed)
}

// Whether it's due on within a day, and for `seconds_needed` in the next `time_left` seconds.
pub fn Peer.is_due(self, now: Time, time_left: Int, seconds_needed: Int) -> Bool {
  wait = @hours.time_to_wake(now)
  wait <= day and min(time_left - wait, @hours.time_left(now + wait)) >= seconds_needed
}

// The neighbors are the peers that are on, each with its own bedtime and its latest report.
pub spec fn are_neighbors(neighbors: [Neighbor], peers: [Peer], now: Time) -> Bool {
  (every neighbor in neighbors {
    any peer in peers { peer.is_on(now) and neighbor.describes(peer, now) }
  })
    and every peer in peers {
      if peer.is_on(now) {
        any neighbor in neighbors { neighbor.describes(peer, now) }
      }
    }
}

pub spec fn have_same_copies(neighbors: [Neighbor], peers: [Peer], now: Time) -> Bool {
  every piece: Size {
    neighbors.count(neighbor => neighbor.has(piece)) == peers.count(peer => peer.offers(piece, now))
  }
}

pub spec fn Neighbor.describes(self, peer: Peer, now: Time) -> Bool {
  @number == peer.number and @report == peer.report and @time_left == peer.hours.time_left(now)
}

pub fn neighbors(peers: [Peer], now: Time) -> List<Neighbor> {
  claim are_neighbors(result, peers, now)
  claim have_same_copies(result, peers, now)

  peers.filter(peer => peer.is_present(now)).map(peer => Neighbor {
    number: peer.number,
    time_left: peer.hours.time_left(now),
    report: peer.report,
  })
}

// Keeps the report unless it has been overtaken. Returns whether it could change a decision.
pub fn Peer.update(edit self, now: Time, report: Frozen<Report>) -> Bool {
  if report.sent_at < @report.sent_at { return false }
  is_news = not @is_present(now)
    or report.holds != @report.holds
    or report.fetching?.piece != @report.fetching?.piece
    or report.is_hungry != @report.is_hungry
  @report = report
  @heard_at = now
  @on_the_way.retain((_, sent_at) => sent_at >= report.sent_at)
  is_news
}

// It's on, and is asking device `source` for the piece, which isn't already on its way to it.
pub spec fn Peer.asks_for(self, source: Size, piece: Size, now: Time) -> Bool {
  @is_on(now)
    and ((@report.requests.main is some(main) and main.source == source and main.pieces.has(piece))
      or @report.requests.asked_of(source, :help).has(piece))
    and not @on_the_way.has(piece)
}

// It's on, and the piece ends a request to device `source`, so it may ask for more like it.
pub spec fn Peer.asks_last_for(self, source: Size, piece: Size, now: Time) -> Bool {
  @is_on(now)
    and ((@report.requests.main is some(main)
        and main.source == source
        and main.pieces.last() == piece)
      or @report.requests.asked_of(source, :help).last() == piece)
}

// The pieces in its latest request of this kind to the holder, if it's still on.
pub fn Peer.asked_of(self, holder: Size, kind: RequestKind, now: Time) -> [Size] {
  pieces = @report.requests.asked_of(holder, kind)
  if not pieces.is_empty() and @is_present(now) { pieces } else { [] }
}

// It's on, and has been sent the piece since its latest report.
pub fn Peer.is_receiving(self, piece: Size, now: Time) -> Bool {
  @on_the_way.has(piece) and @is_present(now)
}
