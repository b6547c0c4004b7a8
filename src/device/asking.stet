// Which pieces a device asks its neighbors for, and whom it asks.
part of device

// A device asks for this many seconds of the wifi beyond the piece that may be under way, so that
// its next request arrives before the sender runs out.
const time_asked_ahead = report_interval

fn Device.review_requests(edit self, now: Time, neighbors: [Neighbor]) {
  proved require are_neighbors(neighbors, @peers, now) and have_same_copies(neighbors, @peers, now)

  chosen = @choose_requests(now, neighbors)
  if chosen != @session.requests { @session.report_at = now }
  @session.requests = chosen
  @session.are_requests_stale = false
}

// Who is busy matters only to a device that's asking, or that may have to ask for a copy again.
fn Device.may_change_requests(self, before: Report, after: Report) -> Bool {
  (@session.requests.main is not none or before.sending?.to == @me)
    and not after.has_same_partners(before)
}

// It lacks the piece, and either it's for its own child or it has to be rescued: there's room for
// it or room can be made, a peer that isn't missing needs it, and all who offer it go to bed first.
spec fn Device.should_copy(self, piece: Size, now: Time) -> Bool {
  if @shelf.is_own(piece) { return not @shelf.has(piece) }
  @shelf.can_take(piece, freed: carrying.room_to_reclaim(@order, @shelf, @peers, now))
    and (any peer in @peers { peer.is_waiting_for(piece, now) })
    and every holder in @peers {
      if holder.offers(piece, now) { holder.hours.time_left(now) < @hours.time_left(now) }
    }
}

// The piece can be asked for and sent before either device goes to bed.
spec fn Device.has_time_to_copy(self, piece: Size, holder: Peer, now: Time) -> Bool {
  seconds = 2 + @shelf.slots[piece].piece.size.ceil_div(@wifi)
  seconds <= @hours.time_left(now) and seconds <= holder.hours.time_left(now)
}

// It should copy the piece, only the first to sleep has it, and there's still time.
spec fn Device.is_urgent(self, piece: Size, now: Time) -> Bool {
  @should_copy(piece, now) and only_soonest_offers(piece, @peers, now) and any holder in @peers {
    holder.offers(piece, now) and @has_time_to_copy(piece, holder, now)
  }
}

fn Device.can_arrive(self, piece: Size, holder: Neighbor, time_left: Int) -> Bool {
  holder.has(piece)
    and sharing.time_to_copy(@shelf.slots[piece].piece.size, @wifi)
      <= min(time_left, holder.time_left)
}

spec fn Device.can_be_met(self, request: Request, now: Time, neighbors: [Neighbor]) -> Bool {
  any source in neighbors {
    source.number == request.source and every piece in request.pieces {
      piece < @shelf.slots.size and @can_arrive(piece, source, @hours.time_left(now))
    }
  }
}

fn Device.asker(self) -> Asker {
  Asker { me: @me, holds: @shelf.holdings, requests: @session.requests }
}

// No piece is in two of the requests.
fn Device.choose_requests(self, now: Time, neighbors: [Neighbor]) -> Requests {
  proved require are_neighbors(neighbors, @peers, now) and have_same_copies(neighbors, @peers, now)

  // If any piece is urgent it asks, and for no other kind ahead of that piece.
  claim every piece in 0..@shelf.slots.size {
    if @is_urgent(piece, now) {
      result.main is some(request)
        and request.pieces.size > 0
        and every at, asked in request.pieces {
          only_soonest_offers(asked, @peers, now) or request.pieces[..at].has(piece)
        }
    }
  }

  claim if result.main is some(request) {
    every piece in request.pieces {
      @should_copy(piece, now)
        and any peer in @peers { peer.number == request.source and peer.offers(piece, now) }
    }
  }

  // It never spends its turn on a piece that can't arrive.
  claim if result.main is some(request) {
    every piece in request.pieces {
      any peer in @peers {
        peer.number == request.source and @has_time_to_copy(piece, peer, now)
      }
    }
  }

  // What it asks of helpers can arrive too, and takes no room that an urgent piece could need.
  claim every request in result.help {
    every piece in request.pieces {
      @shelf.is_own(piece) and any peer in @peers {
        peer.number == request.source
          and peer.offers(piece, now)
          and @has_time_to_copy(piece, peer, now)
      }
    }
  }

  offers = @offers_to_take(now, neighbors)
  prove every offer in offers {
    sharing.only_soonest_has(offer.piece, neighbors)
      == only_soonest_offers(offer.piece, @peers, now)
  } by {
    // The offers are ranked by the neighbors, and the claims speak of the peers.
    sharing.same_rule(offer.piece, neighbors, @peers, now)
  }

  var main = @choose_main_request(now, offers, neighbors) else return Requests {}
  help = @ask_helpers(now, main, offers, neighbors)
  overlap = main.pieces[1..].find_where(piece => help.any(request => request.pieces.has(piece)))
  if overlap is some(at) { main.pieces.truncate(1 + at) }
  Requests { main, help }
}

// All that it should copy and has time for, with the most urgent first.
fn Device.offers_to_take(self, now: Time, neighbors: [Neighbor]) -> List<Offer> {
  proved require are_neighbors(neighbors, @peers, now) and have_same_copies(neighbors, @peers, now)
  claim sharing.are_ranked(result, neighbors)
  claim every offer in result {
    @should_copy(offer.piece, now)
      and any holder in neighbors { @can_arrive(offer.piece, holder, @hours.time_left(now)) }
  }

  claim every piece in 0..@shelf.slots.size {
    if @is_urgent(piece, now) {
      any offer in result { offer.piece == piece }
    }
  }

  time_left = @hours.time_left(now)
  wanted = carrying.to_copy(@order, @shelf, @peers, neighbors, now, time_left)
  prove every piece: Size {
    if only_soonest_offers(piece, @peers, now) {
      any neighbor in neighbors { neighbor.has(piece) }
    }
  }

  prove every piece in 0..@shelf.slots.size {
    if @should_copy(piece, now) and only_soonest_offers(piece, @peers, now) { wanted.has(piece) }
  }

  coming = sources.already_coming(@me, neighbors)
  prove every piece in coming { not only_soonest_offers(piece, @peers, now) }
  prove every piece in 0..@shelf.slots.size {
    if @is_urgent(piece, now) {
      any holder in neighbors { @can_arrive(piece, holder, time_left) }
    }
  }

  to_copy = wanted.filter(piece => {
    not coming.has(piece) and neighbors.any(holder => @can_arrive(piece, holder, time_left))
  })

  prove every piece in 0..@shelf.slots.size {
    if @is_urgent(piece, now) { to_copy.has(piece) }
  }

  sharing.rank_offers(to_copy, neighbors)
}

// The main request goes to a holder of the most urgent piece.
fn Device.choose_main_request(self, now: Time, offers: [Offer], neighbors: [Neighbor]) -> Request? {
  proved require sharing.are_ranked(offers, neighbors)
  proved require every offer in offers { offer.piece < @shelf.slots.size }
  claim if offers.first() is some(first)
      and any holder in neighbors { @can_arrive(first.piece, holder, @hours.time_left(now)) } {
    result is not none
  }

  claim if result is some(request) {
    request.pieces.size > 0
      and @can_be_met(request, now, neighbors)
      and sharing.puts_urgent_first(request.pieces, offers, neighbors)
      and every piece in request.pieces {
        any offer in offers { offer.piece == piece }
      }
  }

  piece = (try offers.first()).piece
  time_left = @hours.time_left(now)
  holders = neighbors.filter(holder => @can_arrive(piece, holder, time_left))
  source = try @asker().choose_source(piece, holders, neighbors)
  @ask_for(sharing.best_offers_from(source, offers).map(offer => offer.piece), source, now)
}

// If the main request has to wait, or won't last, it turns to free neighbors for its own pieces.
fn Device.ask_helpers(
  self,
  now: Time,
  main: Request,
  offers: [Offer],
  neighbors: [Neighbor],
) -> List<Request> {
  claim every request in result {
    @can_be_met(request, now, neighbors) and every piece in request.pieces { @shelf.is_own(piece) }
  }

  // It doesn't just wait at a busy source, if a free neighbor could give it another of its pieces.
  claim if any source in neighbors {
    source.number == main.source and sources.is_busy(source, neighbors)
  } {
    every helper in neighbors {
      every offer in offers {
        if is_unasked(helper, neighbors)
            and @shelf.is_own(offer.piece)
            and offer.piece != main.pieces[0]
            and @can_arrive(offer.piece, helper, @hours.time_left(now)) {
          result.size > 0
        }
      }
    }
  }

  claim every request in result {
    any helper in neighbors {
      helper.number == request.source and not sources.is_busy(helper, neighbors)
    }
  }

  must_wait =
    neighbors.any(source => source.number == main.source and sources.is_busy(source, neighbors))
  var bytes_to_ask = if @has_just_come_on(now) { 1 } else { time_asked_ahead * @wifi }
  if not must_wait { bytes_to_ask -= @shelf.size_of(main.pieces) }
  if bytes_to_ask <= 0 { return [] }

  asker = @asker()
  var free = neighbors.filter(helper => asker.finds_free(helper, neighbors))
  if free.is_empty() { return [] }

  // The first piece keeps its place in a busy source's queue.
  left_to_source = if must_wait { main.pieces[..1] } else { main.pieces[..] }
  var rest = offers.map(offer => offer.piece)
  rest.retain(piece => @shelf.is_own(piece) and not left_to_source.has(piece))

  time_left = @hours.time_left(now)
  var help = List<Request>()
  spec at_first = (rest, free)
  while bytes_to_ask > 0 {
    invariant every piece in rest { piece < @shelf.slots.size and @shelf.is_own(piece) }
    invariant every helper in free {
      neighbors.has(helper) and not sources.is_busy(helper, neighbors)
    }

    invariant every request in help {
      any helper in neighbors {
        helper.number == request.source and not sources.is_busy(helper, neighbors)
      }
    }

    invariant help.size > 0 or (rest == at_first.0 and free == at_first.1 and bytes_to_ask > 0)
    invariant every request in help {
      @can_be_met(request, now, neighbors)
        and every piece in request.pieces { @shelf.is_own(piece) }
    }

    rest.retain(piece => free.any(helper => @can_arrive(piece, helper, time_left)))
    next = rest.first() else break
    helper = asker.choose_helper(free.filter(holder => @can_arrive(next, holder, time_left)), main)
    request = @ask_for(rest.filter(piece => @can_arrive(piece, helper, time_left)), helper, now)
    rest.retain(piece => not request.pieces.has(piece))
    free.retain(other => other.number != helper.number)

    // The source itself may be holding back, so it isn't counted on for more.
    if helper.number != main.source { bytes_to_ask -= @shelf.size_of(request.pieces) }
    help.push(request)
  }

  help
}

// It may not have heard yet from the one that sleeps soonest.
fn Device.has_just_come_on(self, now: Time) -> Bool { now < @session.began_at + report_interval }

// Enough of the pieces to keep the sender busy, as far as there's the time and the room for them.
fn Device.ask_for(self, take pieces: List<Size>, source: Neighbor, now: Time) -> Request {
  claim result.source == source.number
  claim result.pieces.size <= (old pieces).size
    and result.pieces == (old pieces)[..result.pieces.size]

  claim every at, piece in result.pieces {
    at == 0
      or sharing.time_to_copy(@shelf.slots[piece].piece.size, @wifi)
        <= min(@hours.time_left(now), source.time_left)
  }

  pieces.truncate(@how_many_to_ask(pieces, min(@hours.time_left(now), source.time_left), now))
  Request { pieces, source: source.number }
}

fn Device.how_many_to_ask(self, pieces: [Size], time_left: Int, now: Time) -> Size {
  claim if pieces.size > 0 { result > 0 }
  claim every at, piece in pieces {
    if 0 < at < result {
      sharing.time_to_copy(@shelf.slots[piece].piece.size, @wifi) <= time_left
    }
  }

  if @has_just_come_on(now) { return 1 }

  var room = @shelf.spare_room() + carrying.room_to_reclaim(@order, @shelf, @peers, now)
  var bytes = 0, largest = 0
  for at, piece in pieces {
    if bytes - largest >= time_asked_ahead * @wifi { return at }
    size = @shelf.slots[piece].piece.size
    bytes += size
    largest = max(largest, size)
    room -= @shelf.room_needed(piece)
    if at > 0 and (room < 0 or sharing.time_to_copy(bytes, @wifi) > time_left) { return at }
  }

  pieces.size
}
