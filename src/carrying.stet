// Which pieces a device wants: those of its own files, and those that it can carry for others in
// its spare space. Each list keeps the order of `pieces`.
import ./hours { Time }
import ./peer { Neighbor, Peer }
import ./sharing
import ./shelf { Shelf }

fn is_needed(piece: Size, peers: [Peer]) -> Bool { peers.any(peer => peer.needs(piece)) }

// A device that isn't missing needs the piece.
fn is_awaited(piece: Size, peers: [Peer], now: Time) -> Bool {
  peers.any(peer => peer.needs(piece) and not peer.is_missing(now))
}

// The piece isn't the device's own, and all who need it are missing.
pub fn is_only_for_missing(piece: Size, shelf: Shelf, peers: [Peer], now: Time) -> Bool {
  not shelf.is_own(piece) and is_needed(piece, peers) and not is_awaited(piece, peers, now)
}

// Its own pieces, and then those that are awaited and whose holders all sleep before it does.
pub fn to_copy(
  pieces: [Size],
  shelf: Shelf,
  peers: [Peer],
  neighbors: [Neighbor],
  now: Time,
  time_left: Int,
) -> List<Size> {
  own = pieces.filter(piece => shelf.is_own(piece) and not shelf.has(piece))
  rescues = pieces.filter(piece => {
    not shelf.is_own(piece)
      and shelf.can_take(piece)
      and is_awaited(piece, peers, now)
      and sharing.last_holder(piece, neighbors) is some(holder)
      and holder.time_left < time_left
  })

  own + rescues
}

// Fetching spends allowance, so it's only done for a peer whose needs are known. One that hasn't
// been heard from since this device came on may have got the piece meanwhile.
pub fn to_fetch(
  pieces: [Size],
  shelf: Shelf,
  peers: [Peer],
  on_since: Time,
  now: Time,
) -> List<Size> {
  known = peers.filter(peer => (peer.heard_at else 0) >= on_since)
  pieces.filter(
    piece => shelf.can_take(piece) and (shelf.is_own(piece) or is_awaited(piece, known, now))
  )
}

// Carried pieces, whole or unfinished, that have reached everyone who wants them.
pub fn to_release(pieces: [Size], shelf: Shelf, peers: [Peer]) -> List<Size> {
  pieces.filter(
    piece => not shelf.is_empty_at(piece)
      and not shelf.is_own(piece)
      and not is_needed(piece, peers)
  )
}
