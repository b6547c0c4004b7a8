// When a device lets go of the pieces that it carries for others.
part of device

fn Device.release_delivered(edit self) {
  claim every now: Int { keeps_awaited_pieces(old @shelf, @shelf, @peers, now) }

  for piece in carrying.to_release(@order, @shelf, @peers) { @shelf.discard(piece) }
}

// This waits until the piece begins to arrive. Until then, a neighbor may take the piece over, or a
// missing device may come back.
fn Device.make_room(edit self, now: Time, piece: Size) {
  claim keeps_awaited_pieces(old @shelf, @shelf, @peers, now)

  // A report earlier in this second may have made some room free.
  @release_delivered()
  while @shelf.shortfall(piece) > 0 {
    next = carrying.next_to_let_go(@shelf.shortfall(piece), @order, @shelf, @peers, now)
    @shelf.discard(next else panic("room is made only when there's enough to reclaim"))
  }

  @session.report_at = 0
}
