// The order in which pieces are passed around the house. Both ends apply it: a device asks for the
// piece that will be out of reach soonest, and sends first what only it can send.
import ./amounts { Speed }
import ./hours { Hours, Time }
import ./peer { Neighbor, Peer, are_neighbors, have_same_copies }

// The rule's terms, in what a device has heard from its peers. Device's claims are stated in these.
pub spec fn nobody_offers(piece: Int, peers: [Peer], now: Time) -> Bool {
  every peer in peers { not peer.offers(piece, now) }
}

pub spec fn sleeps_soonest(hours: Hours, peers: [Peer], now: Time) -> Bool {
  every peer in peers {
    if peer.is_on(now) { hours.time_left(now) <= peer.hours.time_left(now) }
  }
}

pub spec fn only_soonest_offers(piece: Int, peers: [Peer], now: Time) -> Bool {
  peers.count(peer => peer.offers(piece, now)) == 1 and every holder in peers {
    if holder.offers(piece, now) { sleeps_soonest(holder.hours, peers, now) }
  }
}

pub fn copies(piece: Size, neighbors: [Neighbor]) -> Int {
  neighbors.count(neighbor => neighbor.has(piece))
}

// The neighbor with this piece that stays up longest.
pub fn last_holder(piece: Size, neighbors: [Neighbor]) -> read Neighbor? {
  best = try neighbors.max_by(neighbor => (neighbor.has(piece), neighbor.time_left))
  if best.has(piece) { best } else { none }
}

// One neighbor has the piece, and no other neighbor goes to sleep before that one does.
pub spec fn only_soonest_has(piece: Size, neighbors: [Neighbor]) -> Bool {
  neighbors.count(neighbor => neighbor.has(piece)) == 1 and every holder in neighbors {
    if holder.has(piece) {
      every other in neighbors { holder.time_left <= other.time_left }
    }
  }
}

// The rule means the same whether it's said of the neighbors or of the peers that they stand for.
pub proof fn same_rule(piece: Size, neighbors: [Neighbor], peers: [Peer], now: Time) {
  require are_neighbors(neighbors, peers, now) and have_same_copies(neighbors, peers, now)
  claim if only_soonest_has(piece, neighbors) { only_soonest_offers(piece, peers, now) }
  claim if only_soonest_offers(piece, peers, now) { only_soonest_has(piece, neighbors) }
}

// In seconds. Asking takes two of them, however many pieces the bytes are in.
pub fn time_to_copy(bytes: Size, wifi: Speed) -> Int { bytes.ceil_div(wifi) + 2 }

// If the list has a piece that isn't urgent, all the offered ones that are come before it.
pub spec fn puts_urgent_first(pieces: [Size], offers: [Offer], neighbors: [Neighbor]) -> Bool {
  every at, piece in pieces {
    only_soonest_has(piece, neighbors) or every other in offers {
      if only_soonest_has(other.piece, neighbors) { pieces[..at].has(other.piece) }
    }
  }
}

// A piece, how long its last holder stays up, and how many have it.
pub data Offer { piece: Size, time_left: Int, copies: Int }

fn Offer.urgency(self) -> (Int, Int) { (@time_left, @copies) }

spec fn are_in_order(offers: [Offer]) -> Bool {
  every at, offer in offers {
    every earlier in offers[..at] { earlier.urgency() <= offer.urgency() }
  }
}

// They're in order of urgency, and those that only the first to sleep has are the most urgent.
pub spec fn are_ranked(offers: [Offer], neighbors: [Neighbor]) -> Bool {
  are_in_order(offers) and every urgent in offers {
    every other in offers {
      if only_soonest_has(urgent.piece, neighbors)
          and not only_soonest_has(other.piece, neighbors) {
        urgent.urgency() < other.urgency()
      }
    }
  }
}

// The wanted pieces that a neighbor has, with the most urgent first. Ties keep their order.
pub fn rank_offers(wanted: [Size], neighbors: [Neighbor]) -> List<Offer> {
  claim are_ranked(result, neighbors)
  claim every offer in result { wanted.has(offer.piece) }
  claim every piece in wanted {
    if any neighbor in neighbors { neighbor.has(piece) } {
      any offer in result { offer.piece == piece }
    }
  }

  var offers = wanted.filter_map(piece => {
    holder = try last_holder(piece, neighbors)
    Offer { piece, time_left: holder.time_left, copies: copies(piece, neighbors) }
  })

  offers.sort_by(offer => offer.urgency())
  offers
}

// What to ask a holder of the first offer for. It stops at those that are less urgent than one that
// the source lacks, or that could be left to a holder who stays up later.
pub fn best_offers_from(source: Neighbor, offers: [Offer]) -> List<Offer> {
  claim if are_in_order(offers) {
    every at, offer in result {
      every other in offers {
        if other.urgency() < offer.urgency() { result[..at].has(other) }
      }
    }
  }

  first = offers.first() else return []
  rival = offers.first_where(offer => not source.has(offer.piece))
  offers.filter(offer => {
    source.has(offer.piece)
      and offer.time_left == first.time_left
      and offer.urgency() <= (rival else offer).urgency()
  })
}

// One piece of a request, as its holder sees it. `receivers` is how many neighbors the piece is
// already on its way to.
pub data AskedPiece { from: Size, piece: Size, receivers: Int, served_at: Time }

// The order in which to send the pieces. Among equally rare ones, the askers take turns.
pub fn in_order(queue: [AskedPiece], neighbors: [Neighbor]) -> List<AskedPiece> {
  claim is_permutation(result, queue)
  claim every at, asked in result {
    if no_neighbor_has(asked.piece, neighbors) {
      every earlier in result[..at] { no_neighbor_has(earlier.piece, neighbors) }
    }
  }

  queue.sorted_by(asked => (copies(asked.piece, neighbors), asked.receivers, asked.served_at))
}

// A request that ends with a piece that only this device has may be followed by another, which
// takes a couple of seconds. If the device that sleeps soonest filled each of those gaps with
// pieces that others have, its own pieces would only get every other turn.
pub fn should_hold_back(last_asked: [Size], time_left: Int, neighbors: [Neighbor]) -> Bool {
  claim result
    == ((any piece in last_asked { no_neighbor_has(piece, neighbors) })
      and every neighbor in neighbors { time_left <= neighbor.time_left })

  last_asked.any(piece => is_rare(piece, neighbors))
    and neighbors.all(neighbor => neighbor.time_left >= time_left)
}

pub fn is_rare(piece: Size, neighbors: [Neighbor]) -> Bool { copies(piece, neighbors) == 0 }

spec fn no_neighbor_has(piece: Size, neighbors: [Neighbor]) -> Bool {
  every neighbor in neighbors { not neighbor.has(piece) }
}
