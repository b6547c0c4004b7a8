// How devices divide the fetching with nobody in charge, and take over from one that's gone.
import ./amounts { Speed }
import ./catalog { Catalog, Piece }
import ./hours { Time }
import ./message { Fetching }
import ./peer { Neighbor, Peer }
import ./sharing
import ./shelf { Shelf }

// Files come in the parent's order. Within one, pieces are dealt out to the devices in turn. A
// device does its own, and then the next device's from the far end, so that even two which can't
// hear each other fetch different pieces for as long as they can.
//
// A piece for another that's over `safe_size` may never be finished, so it comes last of all,
// unless the device's own pieces are as large.
pub fn preferred_order(
  catalog: Catalog,
  me: Size,
  device_count: Size,
  own_files: Set<Size>,
  safe_size: Int,
) -> List<Size> {
  claim every piece in 0..catalog.pieces.size { result.has(piece) }

  own_firsts = catalog.pieces.filter(piece => piece.start == 0 and own_files.has(piece.file))
  smallest_own = own_firsts.map(piece => piece.size).min()
  List.filled_by(catalog.pieces.size, piece => Size(piece)).sorted_by(piece => {
    Piece { file, size, .. } = catalog.pieces[piece]
    is_put_off =
      not own_files.has(file) and smallest_own is some(own) and size > max(own, safe_size)
    distance = (piece - me).floor_mod(device_count)
    (is_put_off, file, distance, if distance == 0 { piece } else { -piece })
  })
}

// Chooses a piece that nobody is known to have or be fetching. Only when there's none does it fetch
// a piece again, and only one that the device needs itself and can't expect from anyone.
pub fn choose_fetch(
  wanted: [Size],
  shelf: Shelf,
  peers: [Peer],
  wifi: Speed,
  now: Time,
  time_left: Int,
) -> Size? {
  // It leaves a piece of its own unfetched only if somebody has it, or may still be fetching it.
  claim every piece in wanted {
    if result is none and shelf.slots.get(piece)?.is_own == true {
      any peer in peers {
        peer.report.holds.get(piece) == true or peer.is_still_fetching(piece, now)
      }
    }
  }

  fresh = wanted.first_where(piece => is_fresh(piece, peers))
  if fresh is not none { return fresh }

  own = wanted.filter(piece => shelf.is_own(piece))
  sources = peers.filter(peer => {
    if not peer.is_in_reach { return false }
    peer.is_present(now)
      or peer.is_worth_waiting_for(now, time_left, copy_time(own, shelf, peer, wifi, now))
  })

  own.first_where(piece => not sources.any(peer => peer.will_have(piece, now)))
}

fn is_fresh(piece: Size, peers: [Peer]) -> Bool {
  not peers.any(peer => peer.report.has_or_fetches(piece))
}

// How many bytes of these pieces a device expects to fetch, in a stay that begins at `back_at`.
pub fn bytes_to_fetch(
  wanted: [Size],
  shelf: Shelf,
  peers: [Peer],
  wifi: Speed,
  back_at: Time,
  time_left: Int,
) -> Int {
  own = wanted.filter(piece => shelf.is_own(piece))
  sources = peers.filter(peer => {
    peer.is_in_reach
      and not peer.is_missing(back_at)
      and peer.is_due(back_at, time_left, copy_time(own, shelf, peer, wifi, back_at))
  })

  wanted
    .filter(piece => {
      if not shelf.is_own(piece) { return is_fresh(piece, peers) }
      not sources.any(peer => peer.will_have(piece, back_at))
    })
    .sum(piece => shelf.bytes_missing(piece))
}

// Seconds to copy those of the pieces that the peer has.
fn copy_time(pieces: [Size], shelf: Shelf, peer: Peer, wifi: Speed, now: Time) -> Int {
  held = pieces.filter(piece => peer.will_have(piece, now))
  sharing.time_to_copy(held.sum(piece => shelf.slots[piece].piece.size), wifi)
}

// Whether to leave a piece to a neighbor that has it, or is further along. The first device in the
// plan wins a tie. A report can only understate progress, so two devices don't both give way.
pub fn gives_way(me: Size, mine: Fetching, neighbor: Neighbor) -> Bool {
  if neighbor.has(mine.piece) { return true }
  theirs = neighbor.report.fetching else return false
  theirs.piece == mine.piece and (theirs.bytes, me) > (mine.bytes, neighbor.number)
}
