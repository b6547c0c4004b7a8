// How devices divide the fetching with nobody in charge, and take over from one that's gone.
import ./amounts { Speed }
import ./catalog { Catalog, Piece }
import ./hours { Time }
import ./message { Fetching }
import ./peer { Neighbor, Peer }
import ./plan { FileSize }
import ./sharing
import ./shelf { Shelf }

// Files come in the parent's order. Within one, pieces are dealt out to the devices in turn. A
// device does its own, and then the next device's from the far end, so that even two which can't
// hear each other fetch different pieces for as long as they can. Any that are put off come last.
pub fn preferred_order(
  catalog: Catalog,
  me: Size,
  device_count: Size,
  own_files: Set<Size>,
  safe_size: Int,
) -> List<Size> {
  claim every piece in 0..catalog.pieces.size { result.has(piece) }

  own_firsts = catalog.pieces.filter(piece => piece.start == 0 and own_files.has(piece.file))
  smallest_own = own_firsts.map(piece => piece.size).min()
  List.filled_by(catalog.pieces.size, piece => Size(piece)).sorted_by(piece => {
    listed = catalog.pieces[piece]
    is_last = is_put_off(listed, own_files, smallest_own, safe_size)
    (is_last, listed.file, place_in_deal(piece, me, device_count))
  })
}

// A piece for another that's over `safe_size` may never be finished, so it's put off, unless the
// device's own pieces are as large. `smallest_own` is their size in its most finely cut file.
fn is_put_off(piece: Piece, own_files: Set<Size>, smallest_own: FileSize?, safe_size: Int) -> Bool {
  not own_files.has(piece.file) and smallest_own is some(own) and piece.size > max(own, safe_size)
}

fn place_in_deal(piece: Size, me: Size, device_count: Size) -> (Int, Int) {
  distance = (piece - me).floor_mod(device_count)
  (distance, if distance == 0 { piece } else { -piece })
}

// Chooses a piece that nobody is known to have or be fetching. Only when there's none does it fetch
// a piece again, and only one that the device needs itself and can't expect from anyone.
pub fn choose_fetch(
  wanted: [Size],
  shelf: Shelf,
  peers: [Peer],
  wifi: Speed,
  now: Time,
  time_left: Int,
) -> Size? {
  // It leaves a piece of its own unfetched only if somebody has it, or may still be fetching it.
  claim every piece in wanted {
    if result is none and shelf.slots.get(piece)?.is_own == true {
      any peer in peers {
        peer.report.holds.get(piece) == true or peer.is_still_fetching(piece, now)
      }
    }
  }

  fresh = wanted.first_where(piece => is_fresh(piece, peers))
  if fresh is not none { return fresh }

  own = wanted.filter(piece => shelf.is_own(piece))
  sources = sources_in(:this_stay, own, shelf, peers, wifi, now, time_left)
  own.first_where(piece => not sources.any(peer => peer.will_have(piece, now)))
}

fn is_fresh(piece: Size, peers: [Peer]) -> Bool {
  not peers.any(peer => peer.report.has_or_fetches(piece))
}

// How many bytes of these pieces a device expects to fetch, in a stay that begins at `back_at`.
pub fn bytes_to_fetch(
  wanted: [Size],
  shelf: Shelf,
  peers: [Peer],
  wifi: Speed,
  back_at: Time,
  time_left: Int,
) -> Int {
  own = wanted.filter(piece => shelf.is_own(piece))
  sources = sources_in(:later_stay, own, shelf, peers, wifi, back_at, time_left)
  wanted
    .filter(piece => {
      if not shelf.is_own(piece) { return is_fresh(piece, peers) }
      not sources.any(peer => peer.will_have(piece, back_at))
    })
    .sum(piece => shelf.bytes_missing(piece))
}

type Occasion = this_stay | later_stay

// The peers that a device expects to copy its own pieces from, in the `time_left` seconds that
// begin at `from`.
fn sources_in(
  occasion: Occasion,
  own: [Size],
  shelf: Shelf,
  peers: [Peer],
  wifi: Speed,
  from: Time,
  time_left: Int,
) -> List<Peer> {
  peers.filter(peer => {
    if not peer.is_in_reach { return false }
    match occasion {
      // It can hear who is on, and gives up on one that should be on and isn't. One that's on
      // counts however slow the copy, since a device never fetches what a neighbor offers.
      :this_stay => peer.is_present(from)
        or peer.is_worth_waiting_for(from, time_left, copy_time(own, shelf, peer, wifi, from))
      // It can't know yet who will turn up, so it goes by the hours of those that won't be missing.
      :later_stay => not peer.is_missing(from)
        and peer.is_due(from, time_left, copy_time(own, shelf, peer, wifi, from))
    }
  })
}

// Seconds to copy those of the pieces that the peer has.
fn copy_time(pieces: [Size], shelf: Shelf, peer: Peer, wifi: Speed, now: Time) -> Int {
  held = pieces.filter(piece => peer.will_have(piece, now))
  sharing.time_to_copy(held.sum(piece => shelf.slots[piece].piece.size), wifi)
}

// Whether to leave a piece to a neighbor that has it, or is further along. The first device in the
// plan wins a tie. A report can only understate progress, so two devices don't both give way.
pub fn gives_way(me: Size, mine: Fetching, neighbor: Neighbor) -> Bool {
  if neighbor.has(mine.piece) { return true }
  theirs = neighbor.report.fetching else return false
  theirs.piece == mine.piece and (theirs.bytes, me) > (mine.bytes, neighbor.number)
}
