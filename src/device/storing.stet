// Which copies a device keeps, and when it lets go of the pieces that it carries for others.
part of device

fn Device.keep_copy(edit self, now: Time, piece: Size, payload: Payload) -> Outcome {
  claim keeps_awaited_pieces(old @shelf, @shelf, @peers, now)

  // If it was off for part of the time that the piece took to send, it missed some.
  if now - @session.began_at < payload.size.ceil_div(@wifi) { return :unwanted }
  if carrying.is_only_for_missing(piece, @shelf, @peers, now) { return :unwanted }

  // Room is made only for a copy that's sound.
  if carrying.needs_room(piece, @order, @shelf, @peers, now) {
    if not @shelf.slots[piece].piece.matches(payload) { return :damaged }
    @make_room(now, piece)
  }

  @shelf.store(piece, payload)
}

fn Device.release_delivered(edit self) {
  claim every now: Int { keeps_awaited_pieces(old @shelf, @shelf, @peers, now) }

  for piece in carrying.to_release(@order, @shelf, @peers) { @shelf.discard(piece) }
}

// This waits until the piece begins to arrive. Until then, a neighbor may take the piece over, or a
// missing device may come back.
fn Device.make_room(edit self, now: Time, piece: Size) {
  claim keeps_awaited_pieces(old @shelf, @shelf, @peers, now)

  // A report earlier in this second may have made some room free.
  @release_delivered()
  while @shelf.shortfall(piece) > 0 {
    next = carrying.next_to_let_go(@shelf.shortfall(piece), @order, @shelf, @peers, now)
    @shelf.discard(next else panic("room is made only when there's enough to reclaim"))
  }

  @session.report_at = 0
}
