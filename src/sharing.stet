// The order in which pieces are passed around the house. Both ends apply it: a device asks for the
// piece that will be out of reach soonest, and sends first what only it can send.
import ./amounts { Speed }
import ./hours { Hours, Time }
import ./message { Ask }
import ./peer { Neighbor, Peer, are_neighbors, have_same_copies }

// The rule's terms, in what a device has heard from its peers. Device's claims are stated in these.
pub spec fn nobody_offers(piece: Int, peers: [Peer], now: Time) -> Bool {
  every peer in peers { not peer.offers(piece, now) }
}

pub spec fn sleeps_soonest(hours: Hours, peers: [Peer], now: Time) -> Bool {
  every peer in peers {
    if peer.is_on(now) { hours.time_left(now) <= peer.hours.time_left(now) }
  }
}

pub spec fn only_soonest_offers(piece: Int, peers: [Peer], now: Time) -> Bool {
  peers.count(peer => peer.offers(piece, now)) == 1 and every holder in peers {
    if holder.offers(piece, now) { sleeps_soonest(holder.hours, peers, now) }
  }
}

fn copies(piece: Size, neighbors: [Neighbor]) -> Int {
  neighbors.count(neighbor => neighbor.has(piece))
}

// The neighbor with this piece that stays up longest. Asking it leaves the others free.
pub fn last_holder(piece: Size, neighbors: [Neighbor]) -> read Neighbor? {
  best = try neighbors.max_by(neighbor => (neighbor.has(piece), neighbor.time_left))
  if best.has(piece) { best } else { none }
}

// One neighbor has the piece, and no other neighbor goes to sleep before that one does.
pub spec fn only_soonest_has(piece: Size, neighbors: [Neighbor]) -> Bool {
  neighbors.count(neighbor => neighbor.has(piece)) == 1 and every holder in neighbors {
    if holder.has(piece) {
      every other in neighbors { holder.time_left <= other.time_left }
    }
  }
}

// The rule means the same whether it's said of the neighbors or of the peers that they stand for.
pub proof fn same_rule(piece: Size, neighbors: [Neighbor], peers: [Peer], now: Time) {
  require are_neighbors(neighbors, peers, now) and have_same_copies(neighbors, peers, now)
  claim if only_soonest_has(piece, neighbors) { only_soonest_offers(piece, peers, now) }
  claim if only_soonest_offers(piece, peers, now) { only_soonest_has(piece, neighbors) }
}

// In seconds. Asking takes two of them, however many pieces the bytes are in.
pub fn time_to_copy(bytes: Size, wifi: Speed) -> Int { bytes.ceil_div(wifi) + 2 }

// If the list has a piece that isn't urgent, all the wanted ones that are come before it.
pub spec fn puts_urgent_first(pieces: [Size], wanted: [Size], neighbors: [Neighbor]) -> Bool {
  every at, piece in pieces {
    only_soonest_has(piece, neighbors) or every other in wanted {
      if only_soonest_has(other, neighbors) { pieces[..at].has(other) }
    }
  }
}

data Offer { piece: Size, source: Size, time_left: Int, copies: Int }

fn Offer.urgency(self) -> (Int, Int) { (@time_left, @copies) }

// Chooses whom to ask, and for what. Among equally urgent pieces, it follows the order of `wanted`.
pub fn choose_ask(wanted: [Size], neighbors: [Neighbor]) -> Ask? {
  claim if result is some(ask) { puts_urgent_first(ask.pieces, wanted, neighbors) }

  claim match result {
    some(ask) => ask.pieces.size > 0 and every piece in ask.pieces { wanted.has(piece) }
    none => every piece in wanted {
      every neighbor in neighbors { not neighbor.has(piece) }
    }
  }

  // It asks whichever holder stays up longest.
  claim if result is some(ask) {
    every piece in ask.pieces {
      any source in neighbors {
        source.number == ask.source and source.has(piece) and every holder in neighbors {
          if holder.has(piece) { holder.time_left <= source.time_left }
        }
      }
    }
  }

  offers = wanted.filter_map(piece => {
    holder = try last_holder(piece, neighbors)
    copies = copies(piece, neighbors)
    Offer { piece, source: holder.number, time_left: holder.time_left, copies }
  })

  prove every urgent in offers {
    every other in offers {
      if only_soonest_has(urgent.piece, neighbors)
          and not only_soonest_has(other.piece, neighbors) {
        urgent.urgency() < other.urgency()
      }
    }
  }

  prove every piece in wanted {
    if only_soonest_has(piece, neighbors) {
      any offer in offers { offer.piece == piece }
    }
  }

  source = (try offers.min_by(offer => offer.urgency())).source
  chosen = best_offers_from(source, offers)
  pieces = chosen.map(offer => offer.piece)
  prove every at in 0..chosen.size {
    every earlier in chosen[..at] { pieces[..at].has(earlier.piece) }
  }

  Ask { pieces, source }
}

// Those of its offers that no other neighbor's is more urgent than, with the most urgent first.
fn best_offers_from(source: Size, offers: [Offer]) -> List<Offer> {
  claim every at, offer in result {
    every other in offers {
      if other.urgency() < offer.urgency() { result[..at].has(other) }
    }
  }

  rival = offers.filter(offer => offer.source != source).map(offer => offer.urgency()).min()
  offers
    .filter(offer => offer.source == source and offer.urgency() <= (rival else offer.urgency()))
    .sorted_by(offer => offer.urgency())
}

// `receivers` is how many neighbors the piece is already on its way to.
pub data Request { from: Size, piece: Size, receivers: Int, served_at: Time }

// The order in which to serve requests. Among equally rare pieces, the askers take turns.
pub fn in_order(requests: [Request], neighbors: [Neighbor]) -> List<Request> {
  claim is_permutation(result, requests)
  claim every at, request in result {
    if no_neighbor_has(request.piece, neighbors) {
      every earlier in result[..at] { no_neighbor_has(earlier.piece, neighbors) }
    }
  }

  requests.sorted_by(
    request => (copies(request.piece, neighbors), request.receivers, request.served_at)
  )
}

// A request that ends with a piece that only this device has may be followed by another, which
// takes a couple of seconds. If the device that sleeps soonest filled each of those gaps with
// pieces that others have, its own pieces would only get every other turn.
pub fn should_hold_back(last_asked: [Size], time_left: Int, neighbors: [Neighbor]) -> Bool {
  claim result
    == ((any piece in last_asked { no_neighbor_has(piece, neighbors) })
      and every neighbor in neighbors { time_left <= neighbor.time_left })

  last_asked.any(piece => is_rare(piece, neighbors))
    and neighbors.all(neighbor => neighbor.time_left >= time_left)
}

pub fn is_rare(piece: Size, neighbors: [Neighbor]) -> Bool { copies(piece, neighbors) == 0 }

spec fn no_neighbor_has(piece: Size, neighbors: [Neighbor]) -> Bool {
  every neighbor in neighbors { not neighbor.has(piece) }
}
