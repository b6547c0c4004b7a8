// Which of the pieces that it's asked for a device sends, in each second of the wifi.
part of device

data Upload { to: Size, piece: Size, bytes_sent: Size = 0, is_announced: Bool = false }

fn Upload.sending(self) -> Sending { Sending { to: @to, piece: @piece } }

spec fn bytes_in(messages: [Message]) -> Int {
  messages.sum(message => if message.body is :piece(_, payload) { payload.size } else { 0 })
}

// What it has sent of a piece that isn't finished yet.
spec fn Device.bytes_under_way(self) -> Int { @session.upload?.bytes_sent else 0 }

// Spends one second of the wifi, and returns the pieces that this finishes.
fn Device.send_pieces(edit self, now: Time) -> List<Message> {
  claim bytes_in(result) + @bytes_under_way() <= (old self).bytes_under_way() + @wifi
  claim every message in result { message.from == @me and message.body is :piece(_, _) }

  var messages = List<Message>(), capacity: Size = @wifi

  if @session.upload.take() is some(upload) {
    if not @should_go_on(upload, now) {
      @session.report_at = now
    } else if @send(now, upload, edit capacity) is some(message) {
      messages.push(message)
    }
  }

  if capacity == 0 or not @peers.any(peer => peer.report.requests.is_source(@me)) {
    return messages
  }

  for asked in @choose_uploads(now) {
    invariant @session.upload is none
    invariant every message in messages { message.from == @me and message.body is :piece(_, _) }
    invariant bytes_in(messages) + capacity <= (old self).bytes_under_way() + @wifi

    @peer(asked.from).served_at = now
    upload = Upload { to: asked.from, piece: asked.piece }
    if @send(now, upload, edit capacity) is some(message) { messages.push(message) }
    if capacity == 0 { break }
  }

  messages
}

// A copy that's of no use would keep others waiting.
fn Device.should_go_on(self, upload: Upload, now: Time) -> Bool {
  taker = @peer(upload.to)
  time_left = min(@hours.time_left(now), taker.hours.time_left(now))
  bytes_left = @shelf.slots[upload.piece].piece.size - upload.bytes_sent
  bytes_left.ceil_div(@wifi) <= time_left
    and @shelf.has(upload.piece)
    and not taker.report.holds[upload.piece]
    and not @leaves_to_another(upload, now)
}

// A device may turn to another holder before it hears that its copy has begun. Once the copy has
// been announced, the device counts on it. If two holders have announced it, the first in the plan
// goes on.
fn Device.leaves_to_another(self, upload: Upload, now: Time) -> Bool {
  rival =
    @peers.first_where(peer => peer.report.sending == upload.sending() and peer.is_present(now))
  if upload.is_announced { return rival is some(other) and other.number < @me }
  rival is not none or @peer(upload.to).report.requests.is_next_from_another(@me, upload.piece)
}

// Sends as much of the piece as it can. If that isn't all, it goes on in the next second.
fn Device.send(edit self, now: Time, upload: Upload, edit capacity: Size) -> Message? {
  slot = copy @shelf.slots[upload.piece]
  bytes_sent = min(upload.bytes_sent + capacity, slot.piece.size)
  capacity -= bytes_sent - upload.bytes_sent
  if bytes_sent < slot.piece.size {
    @session.upload = Upload { ..upload, bytes_sent }
    return none
  }

  @peer(upload.to).on_the_way[upload.piece] = now
  :checked(payload) = slot.contents else return none
  Message { from: @me, to: upload.to, body: :piece(upload.piece, payload) }
}

spec fn Device.is_only_holder(self, piece: Size, now: Time) -> Bool {
  @shelf.has(piece) and nobody_offers(piece, @peers, now)
}

// The pieces to send, in order.
fn Device.choose_uploads(self, now: Time) -> List<AskedPiece> {
  claim every asked in result {
    any peer in @peers {
      peer.number == asked.from and peer.asks_for(@me, asked.piece, now)
    }
  }

  // If it's asked for a piece that only it has, it sends that, and before any other kind.
  claim every peer in @peers {
    every piece in 0..@shelf.slots.size {
      if peer.asks_for(@me, piece, now) and @is_only_holder(piece, now) {
        any asked in result { asked.from == peer.number and asked.piece == piece }
      }
    }
  }

  claim every at, asked in result {
    if nobody_offers(asked.piece, @peers, now) {
      every earlier in result[..at] { nobody_offers(earlier.piece, @peers, now) }
    }
  }

  // If it sleeps soonest, it doesn't slip another kind in between two requests for those.
  claim if sleeps_soonest(@hours, @peers, now) {
    every peer in @peers {
      every piece in 0..@shelf.slots.size {
        if peer.asks_last_for(@me, piece, now) and @is_only_holder(piece, now) {
          every asked in result { nobody_offers(asked.piece, @peers, now) }
        }
      }
    }
  }

  var queue = @asked_pieces(now)
  if queue.is_empty() { return [] }
  neighbors = peer.neighbors(@peers, now)
  prove every piece: Size {
    sharing.is_rare(piece, neighbors) == nobody_offers(piece, @peers, now)
  }

  served = if @should_hold_back(now, neighbors) { [] } else { @askers_to_serve(now, queue) }
  queue.retain(asked => served.has(asked.from) or sharing.is_rare(asked.piece, neighbors))
  sharing.in_order(queue, neighbors)
}

// Those who have a main request with it, or else the first who asks it to help. Any others took it
// to be free, and are about to move on.
fn Device.askers_to_serve(self, now: Time, queue: [AskedPiece]) -> List<Size> {
  main = @peers.filter_map(peer => {
    if peer.asked_of(@me, :main, now).is_empty() { none } else { peer.number }
  })

  if main.is_empty() { [queue[0].from] } else { main }
}

fn Device.should_hold_back(self, now: Time, neighbors: [Neighbor]) -> Bool {
  proved require are_neighbors(neighbors, @peers, now)
  claim if sleeps_soonest(@hours, @peers, now) {
    every peer in @peers {
      every piece in 0..@shelf.slots.size {
        if peer.asks_last_for(@me, piece, now) and @is_only_holder(piece, now) { result }
      }
    }
  }

  main_ends = @peers.filter_map(peer => peer.asked_of(@me, :main, now).last())
  help_ends = @peers.filter_map(peer => peer.asked_of(@me, :help, now).last())
  last_asked = (main_ends + help_ends).filter(piece => @shelf.has(piece))
  sharing.should_hold_back(last_asked, @hours.time_left(now), neighbors)
}

// All that it's asked for and has.
fn Device.asked_pieces(self, now: Time) -> List<AskedPiece> {
  claim every asked in result {
    any peer in @peers {
      peer.number == asked.from and peer.asks_for(@me, asked.piece, now)
    }
  }

  claim every peer in @peers {
    every piece in 0..@shelf.slots.size {
      if peer.asks_for(@me, piece, now) and @shelf.has(piece) {
        any asked in result { asked.from == peer.number and asked.piece == piece }
      }
    }
  }

  var queue = List<AskedPiece>()
  for peer in @peers {
    queue.append(@pieces_asked_by(peer, :main, now))
    queue.append(@pieces_asked_by(peer, :help, now))
  }

  queue
}

fn Device.pieces_asked_by(self, peer: Peer, kind: RequestKind, now: Time) -> List<AskedPiece> {
  pieces = peer.asked_of(@me, kind, now)
  pieces.filter(piece => @shelf.has(piece) and not peer.on_the_way.has(piece)).map(piece => {
    receivers = @peers.count(other => other.is_receiving(piece, now))
    AskedPiece { from: peer.number, piece, receivers, served_at: peer.served_at }
  })
}
