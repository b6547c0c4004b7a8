// Which pieces a device wants: those of its own files, and those that it can carry for others in
// its spare space. Each list keeps the order of `pieces`.
import ./hours { Time }
import ./peer { Neighbor, Peer }
import ./sharing
import ./shelf { Shelf }

fn is_needed(piece: Size, peers: [Peer]) -> Bool { peers.any(peer => peer.needs(piece)) }

// A device that isn't missing needs the piece.
fn is_awaited(piece: Size, peers: [Peer], now: Time) -> Bool {
  peers.any(peer => peer.needs(piece) and not peer.is_missing(now))
}

// The piece isn't the device's own, and all who need it are missing.
pub fn is_only_for_missing(piece: Size, shelf: Shelf, peers: [Peer], now: Time) -> Bool {
  not shelf.is_own(piece) and is_needed(piece, peers) and not is_awaited(piece, peers, now)
}

// Carried pieces, whole or unfinished, that stay only until their room is needed.
fn kept_for_missing(pieces: [Size], shelf: Shelf, peers: [Peer], now: Time) -> List<Size> {
  pieces.filter(
    piece => not shelf.is_empty_at(piece) and is_only_for_missing(piece, shelf, peers, now)
  )
}

// The room that those take.
pub fn room_to_reclaim(pieces: [Size], shelf: Shelf, peers: [Peer], now: Time) -> Int {
  // Every review asks this, and usually nobody is missing.
  if not peers.any(peer => peer.is_in_reach and peer.is_missing(now)) { return 0 }
  kept_for_missing(pieces, shelf, peers, now).sum(piece => shelf.slots[piece].piece.size)
}

// The piece is awaited, and fits only in room that's taken for missing devices.
pub fn needs_room(piece: Size, pieces: [Size], shelf: Shelf, peers: [Peer], now: Time) -> Bool {
  shelf.shortfall(piece) > 0
    and is_awaited(piece, peers, now)
    and shelf.can_take(piece, freed: room_to_reclaim(pieces, shelf, peers, now))
}

// Chooses the piece that makes up most of the shortfall, so that as few as possible go. Among
// those, it's the one with the fewest bytes to fetch again, and then the last in order.
pub fn next_to_let_go(
  shortfall: Int,
  pieces: [Size],
  shelf: Shelf,
  peers: [Peer],
  now: Time,
) -> Size? {
  kept_for_missing(pieces, shelf, peers, now).reversed().min_by(piece => {
    size = shelf.slots[piece].piece.size
    (-min(size, shortfall), size - shelf.bytes_missing(piece))
  })
}

// Of the pieces that it lacks and a neighbor has, its own, and then those that are awaited and
// whose holders all sleep before it does.
pub fn to_copy(
  pieces: [Size],
  shelf: Shelf,
  peers: [Peer],
  neighbors: [Neighbor],
  now: Time,
  time_left: Int,
) -> List<Size> {
  if neighbors.is_empty() { return [] }
  own = pieces.filter(
    piece => not shelf.has(piece)
      and shelf.is_own(piece)
      and neighbors.any(neighbor => neighbor.has(piece))
  )
  if neighbors.all(neighbor => neighbor.time_left >= time_left) { return own }

  freed = room_to_reclaim(pieces, shelf, peers, now)
  rescues = pieces.filter(piece => {
    not shelf.is_own(piece)
      and shelf.can_take(piece, freed)
      and neighbors.all(neighbor => neighbor.time_left < time_left or not neighbor.has(piece))
      and neighbors.any(neighbor => neighbor.time_left < time_left and neighbor.has(piece))
      and is_awaited(piece, peers, now)
  })

  own + rescues
}

// Fetching spends allowance, so it's only done for a peer whose needs are known. One that hasn't
// been heard from since this device came on may have got the piece meanwhile.
pub fn to_fetch(
  pieces: [Size],
  shelf: Shelf,
  peers: [Peer],
  on_since: Time,
  now: Time,
) -> List<Size> {
  var awaited = List.filled(shelf.slots.size, false)
  for peer in peers {
    if (peer.heard_at else 0) >= on_since and not peer.is_missing(now) {
      peer.mark_needs(edit awaited)
    }
  }

  freed = room_to_reclaim(pieces, shelf, peers, now)
  pieces.filter(
    piece => not shelf.has(piece)
      and (shelf.is_own(piece) or (awaited[piece] and shelf.can_take(piece, freed)))
  )
}

// What it could fetch at a time when only `company` are on. It will pass them what it carries, and
// so have that room again, unless one of the `absent` is waiting for the same piece.
pub fn to_fetch_later(
  pieces: [Size],
  shelf: Shelf,
  company: [Peer],
  absent: [Peer],
  now: Time,
) -> List<Size> {
  freed = pieces
    .filter(piece => not shelf.is_empty_at(piece) and not shelf.is_own(piece))
    .filter(piece => not is_awaited(piece, absent, now))
    .sum(piece => shelf.slots[piece].piece.size)
  pieces.filter(
    piece => shelf.can_take(piece, freed)
      and (shelf.is_own(piece) or is_awaited(piece, company, now))
  )
}

// Carried pieces, whole or unfinished, that have reached everyone who wants them.
pub fn to_release(pieces: [Size], shelf: Shelf, peers: [Peer]) -> List<Size> {
  pieces.filter(
    piece => not shelf.is_empty_at(piece)
      and not shelf.is_own(piece)
      and not is_needed(piece, peers)
  )
}

// No checked piece has gone that's needed by a device that isn't missing.
pub spec fn keeps_awaited_pieces(before: Shelf, after: Shelf, peers: [Peer], now: Int) -> Bool {
  after.slots.size == before.slots.size and every piece in 0..before.slots.size {
    if before.has(piece) and any peer in peers { peer.is_waiting_for(piece, now) } {
      after.has(piece)
    }
  }
}
