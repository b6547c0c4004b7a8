// What a device does with a report or a piece from another.
part of device

fn Device.hear_report(edit self, now: Time, from: Size, report: Frozen<Report>) {
  balance = @purse.balance
  @purse.collect(from, report.statement)
  if @purse.balance != balance { @note_change() }
  if @may_change_requests(@peer(from).report, report) { @session.are_requests_stale = true }
  if @peer(from).update(now, report) { @session.review_at = 0 }
}

fn Device.hear_piece(edit self, now: Time, piece: Size, payload: Payload) -> Outcome {
  claim keeps_awaited_pieces(old @shelf, @shelf, @peers, now)

  @note_change()

  // If it was off for part of the time that the piece took to send, it missed some.
  if now - @session.began_at < payload.size.ceil_div(@wifi) { return :unwanted }
  if carrying.is_only_for_missing(piece, @shelf, @peers, now) { return :unwanted }

  // Room is made only for a copy that's sound.
  if carrying.needs_room(piece, @order, @shelf, @peers, now) {
    if not @shelf.slots[piece].piece.matches(payload) { return :damaged }
    @make_room(now, piece)
  }

  @shelf.store(piece, payload)
}
