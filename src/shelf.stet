// One device's disk. It holds pieces of the device's own files, for which room is set aside from
// the start, and uses what's left to carry pieces for others.
import ./catalog { Catalog, Piece }
import ./payload { Payload }

pub type Contents = empty | partial(Payload) | checked(Payload)

pub data Slot { piece: Piece, is_own: Bool, contents: Contents = :empty }

fn Slot.room_taken(self) -> Int {
  if @is_own or @contents is not :empty { @piece.size } else { 0 }
}

spec fn Slot.bytes_stored(self) -> Int {
  match @contents {
    :empty => 0
    :partial(payload) | :checked(payload) => payload.size
  }
}

spec fn Slot.is_sound(self) -> Bool {
  match @contents {
    :empty => true
    :partial(payload) => payload.size < @piece.size
    :checked(payload) => payload.size == @piece.size and payload.checksum == @piece.checksum
  }
}

pub type Shelf {
  pub readonly catalog: Catalog,
  pub readonly slots: List<Slot>,
  pub readonly free: Size,
  taken: Int,
  // For each piece, whether it's here and checked. Every report lists that.
  pub readonly holdings: List<Bool>,
}
  claim @slots.size == @catalog.pieces.size
  claim every at, slot in @slots { slot.piece == @catalog.pieces[at] and slot.is_sound() }
  claim every slot in @slots {
    every other in @slots {
      slot.piece.file != other.piece.file or slot.is_own == other.is_own
    }
  }
  claim @holdings.size == @slots.size
  claim every at, slot in @slots { @holdings[at] == (slot.contents is :checked(_)) }
  claim @taken == @slots.sum(slot => slot.room_taken()) and @taken <= @free

pub spec fn Shelf.bytes_stored(self) -> Int { @slots.sum(slot => slot.bytes_stored()) }

// No device stores more than its free space.
pub proof fn never_overfull(shelf: Shelf) { claim shelf.bytes_stored() <= shelf.free }

pub fn Shelf.new(take catalog: Catalog, own_files: [Size], free: Size) -> Shelf {
  slots = catalog.pieces.map(piece => Slot { piece, is_own: own_files.has(piece.file) })
  taken = slots.sum(slot => slot.room_taken())
  if taken > free { panic("a device only keeps the files that fit") }
  Shelf { catalog, slots, free, taken, holdings: List.filled(slots.size, false) }
}

pub fn Shelf.has(self, piece: Size) -> Bool { @holdings[piece] }

pub fn Shelf.is_empty_at(self, piece: Size) -> Bool { @slots[piece].contents is :empty }

pub fn Shelf.is_own(self, piece: Size) -> Bool { @slots[piece].is_own }

pub fn Shelf.size_of(self, pieces: [Size]) -> Int { pieces.sum(piece => @slots[piece].piece.size) }

pub fn Shelf.spare_room(self) -> Int { @free - @taken }

// How much of the spare room the piece would take.
pub fn Shelf.room_needed(self, piece: Size) -> Int {
  slot = @slots[piece]
  if slot.room_taken() > 0 { 0 } else { slot.piece.size }
}

// How many bytes would have to be freed for the piece to fit.
pub fn Shelf.shortfall(self, piece: Size) -> Int { max(@room_needed(piece) - @spare_room(), 0) }

// It lacks the piece, and has room for it, or would have with `freed` bytes more.
pub fn Shelf.can_take(self, piece: Size, freed: Int = 0) -> Bool {
  not @has(piece) and @shortfall(piece) <= freed
}

// What has arrived so far of a piece that isn't whole yet.
pub fn Shelf.partial(self, piece: Size) -> Payload {
  if @slots[piece].contents is :partial(payload) { payload } else { Payload {} }
}

pub fn Shelf.bytes_missing(self, piece: Size) -> Size {
  if @has(piece) { 0 } else { @slots[piece].piece.size - @partial(piece).size }
}

pub fn Shelf.checked_bytes(self, file: Size) -> Int {
  @slots
    .filter(slot => slot.piece.file == file and slot.contents is :checked(_))
    .sum(slot => slot.piece.size)
}

// The file is the device's own, and all of its pieces are here.
pub spec fn Shelf.keeps_whole(self, file: Int) -> Bool {
  every slot in @slots {
    if slot.piece.file == file { slot.is_own and slot.contents is :checked(_) }
  }
}

// The byte is in a piece that's here, with the right size and checksum.
pub spec fn Shelf.has_checked_byte(self, file: Int, byte: Int) -> Bool {
  any slot in @slots {
    slot.piece.covers(file, byte)
      and slot.contents is :checked(payload)
      and payload.size == slot.piece.size
      and payload.checksum == slot.piece.checksum
  }
}

pub fn Shelf.is_ready(self, file: Size) -> Bool {
  claim if result and file < @catalog.file_sizes.size {
    every byte in 0..@catalog.file_sizes[file] { @has_checked_byte(file, byte) }
  }

  claim result
    or any slot in @slots { slot.piece.file == file and slot.contents is not :checked(_) }

  @slots.all(slot => slot.piece.file != file or slot.contents is :checked(_))
}

// A checked piece of the device's own file is still there.
pub spec fn keeps_own_pieces(before: Shelf, after: Shelf) -> Bool {
  after.slots.size == before.slots.size and every at, slot in before.slots {
    if slot.is_own and slot.contents is :checked(_) { after.slots[at] == slot }
  }
}

pub type Outcome = unfinished | stored | damaged | unwanted

// Takes a whole piece from another device.
pub fn Shelf.store(edit self, piece: Size, payload: Payload) -> Outcome {
  claim keeps_own_pieces(old self, self)
  claim every other in 0..@slots.size { not (old self).has(other) or @has(other) }

  if not @can_take(piece) { return :unwanted }
  if not @slots[piece].piece.matches(payload) { return :damaged }
  @put(piece, :checked(payload))
  :stored
}

// Takes the next bytes of a piece from outside. If the whole fails its check, it's thrown away.
pub fn Shelf.append(edit self, piece: Size, more: Payload) -> Outcome {
  claim keeps_own_pieces(old self, self)
  claim every other in 0..@slots.size { not (old self).has(other) or @has(other) }

  if not @can_take(piece) { return :unwanted }
  joined = @partial(piece).followed_by(more)
  if joined.size < @slots[piece].piece.size {
    @put(piece, :partial(joined))
    return :unfinished
  }

  @put(piece, :empty)
  @store(piece, joined)
}

// Frees a carried piece, or an unfinished one. A checked piece of an own file stays.
pub fn Shelf.discard(edit self, piece: Size) {
  claim keeps_own_pieces(old self, self)

  if not (@is_own(piece) and @has(piece)) { @put(piece, :empty) }
}

// Each slot is as it was, unless it had an unfinished piece and is now empty.
pub spec fn only_loses_unfinished(before: Shelf, after: Shelf) -> Bool {
  after.slots.size == before.slots.size and every at, slot in before.slots {
    after.slots[at] == slot or (slot.contents is :partial(_) and after.slots[at].contents is :empty)
  }
}

pub fn Shelf.discard_unfinished(edit self) {
  claim only_loses_unfinished(old self, self)
  claim keeps_own_pieces(old self, self)

  for piece in 0..@slots.size {
    if @slots[piece].contents is :partial(_) { @put(piece, :empty) }
  }
}

fn Shelf.put(edit self, piece: Size, contents: Contents) {
  proved require piece < @slots.size
  proved require contents is :empty or @shortfall(piece) == 0
  proved require Slot { ..@slots[piece], contents }.is_sound()

  @taken -= @slots[piece].room_taken()
  @slots[piece].contents = contents
  @holdings[piece] = contents is :checked(_)
  @taken += @slots[piece].room_taken()
}
