// The order in which pieces are passed around the house. Both ends apply it: a device asks for the
// piece that will be out of reach soonest, and sends first what only it can send.
import ./amounts { Speed }
import ./hours { Hours, Time }
import ./message { Ask }
import ./peer { Neighbor, Peer, are_neighbors, have_same_copies }

// The rule's terms, in what a device has heard from its peers. Device's claims are stated in these.
pub spec fn nobody_offers(piece: Int, peers: [Peer], now: Time) -> Bool {
  every peer in peers { not peer.offers(piece, now) }
}

pub spec fn sleeps_soonest(hours: Hours, peers: [Peer], now: Time) -> Bool {
  every peer in peers {
    if peer.is_on(now) { hours.time_left(now) <= peer.hours.time_left(now) }
  }
}

pub spec fn only_soonest_offers(piece: Int, peers: [Peer], now: Time) -> Bool {
  peers.count(peer => peer.offers(piece, now)) == 1 and every holder in peers {
    if holder.offers(piece, now) { sleeps_soonest(holder.hours, peers, now) }
  }
}

fn copies(piece: Size, neighbors: [Neighbor]) -> Int {
  neighbors.count(neighbor => neighbor.has(piece))
}

// The neighbor with this piece that stays up longest. Asking it leaves the others free.
pub fn last_holder(piece: Size, neighbors: [Neighbor]) -> read Neighbor? {
  best = try neighbors.max_by(neighbor => (neighbor.has(piece), neighbor.time_left))
  if best.has(piece) { best } else { none }
}

// One neighbor has the piece, and no other neighbor goes to sleep before that one does.
pub spec fn only_soonest_has(piece: Size, neighbors: [Neighbor]) -> Bool {
  neighbors.count(neighbor => neighbor.has(piece)) == 1 and every holder in neighbors {
    if holder.has(piece) {
      every other in neighbors { holder.time_left <= other.time_left }
    }
  }
}

// The rule means the same whether it's said of the neighbors or of the peers that they stand for.
pub proof fn same_rule(piece: Size, neighbors: [Neighbor], peers: [Peer], now: Time) {
  require are_neighbors(neighbors, peers, now) and have_same_copies(neighbors, peers, now)
  claim if only_soonest_has(piece, neighbors) { only_soonest_offers(piece, peers, now) }
  claim if only_soonest_offers(piece, peers, now) { only_soonest_has(piece, neighbors) }
}

// In seconds. Asking for the piece takes two of them.
pub fn time_to_copy(size: Size, wifi: Speed) -> Int { size.ceil_div(wifi) + 2 }

data Offer { ask: Ask, time_left: Int, copies: Int }

// Chooses what to ask for. Among equally urgent pieces, it follows the order of `wanted`.
pub fn choose_ask(wanted: [Size], neighbors: [Neighbor]) -> Ask? {
  claim if any piece in wanted { only_soonest_has(piece, neighbors) } {
    result is some(ask) and only_soonest_has(ask.piece, neighbors)
  }

  claim match result {
    some(ask) => wanted.has(ask.piece)
      and any neighbor in neighbors { neighbor.number == ask.source and neighbor.has(ask.piece) }
    none => every piece in wanted {
      every neighbor in neighbors { not neighbor.has(piece) }
    }
  }

  // It asks whichever holder stays up longest.
  claim if result is some(ask) {
    any source in neighbors {
      source.number == ask.source and every holder in neighbors {
        if holder.has(ask.piece) { holder.time_left <= source.time_left }
      }
    }
  }

  offers = wanted.filter_map(piece => {
    holder = try last_holder(piece, neighbors)
    ask = Ask { piece, source: holder.number }
    Offer { ask, time_left: holder.time_left, copies: copies(piece, neighbors) }
  })

  offers.min_by(offer => (offer.time_left, offer.copies))?.ask
}

pub data Request { from: Size, piece: Size, served_at: Time }

// Chooses whose request to serve. Among equally rare pieces, the askers take turns.
pub fn choose_request(requests: [Request], neighbors: [Neighbor]) -> Request? {
  claim if any request in requests { no_neighbor_has(request.piece, neighbors) } {
    result is some(chosen) and no_neighbor_has(chosen.piece, neighbors)
  }

  claim if result is some(chosen) { requests.has(chosen) } else { requests.is_empty() }

  requests.min_by(request => (copies(request.piece, neighbors), request.served_at))
}

// Asking for the next piece takes a couple of seconds. If the device that sleeps soonest filled
// each of those gaps with a piece that others have, its own pieces would only get every other turn.
pub fn should_hold_back(
  piece: Size,
  just_sent: [Size],
  time_left: Int,
  neighbors: [Neighbor],
) -> Bool {
  claim result
    == (not no_neighbor_has(piece, neighbors)
      and (any sent in just_sent { no_neighbor_has(sent, neighbors) })
      and every neighbor in neighbors { time_left <= neighbor.time_left })

  copies(piece, neighbors) > 0
    and just_sent.any(sent => copies(sent, neighbors) == 0)
    and neighbors.all(neighbor => neighbor.time_left >= time_left)
}

spec fn no_neighbor_has(piece: Size, neighbors: [Neighbor]) -> Bool {
  every neighbor in neighbors { not neighbor.has(piece) }
}
