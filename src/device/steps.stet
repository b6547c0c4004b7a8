// The three steps of a device's second: it hears its messages, it acts, and it may use the outside
// line. The house takes every device through one step before it begins the next.
part of device

// Decisions are reviewed when there's news, and this often besides, as bedtimes come nearer.
const review_interval = 30

// The bytes of a piece that a device has paid for, and asks the outside server to send.
pub data Range { piece: Size, offset: Size, size: Size }

// Step 1, for each message that arrives. Returns what became of the piece, if the message had one.
pub fn Device.hear(edit self, now: Time, message: Message) -> Outcome? {
  claim if not permits(@hours, now) { result is none and identical(self, old self) }

  claim keeps_awaited_pieces(old @shelf, @shelf, @peers, now)

  // It keeps no copy that only missing devices need.
  claim if result == :stored and message.body is :piece(piece, _) {
    not @is_only_for_missing(piece, now)
  }

  // Any message ends its sender's silence, and nobody else's.
  claim every at, peer in @peers {
    peer.number == message.from or peer.silent_since == old @peers[at].silent_since
  }

  claim if permits(@hours, now) {
    any peer in @peers { peer.number == message.from and peer.silent_since == now }
  }

  // It keeps a piece only if its hours cover all the time that the piece took to send.
  claim if result == :stored and message.body is :piece(_, payload) {
    every ago in 0..payload.size.ceil_div(@wifi) { permits(@hours, now - ago) }
  }

  claim follows(old @purse, @purse, now / day)
  claim spent_on(@purse, now / day) == spent_on(old @purse, now / day)

  // It collects only what the sender says that it gave.
  claim if old @purse.day <= now / day {
    every from: Int {
      received_on(@purse, now / day, from) <= received_on(old @purse, now / day, from)
        or (from == message.from
          and message.body is :report(report)
          and report.statement.day == now / day
          and report.statement.given.get(@purse.me) == received_on(@purse, now / day, from))
    }
  }

  if not @hours.is_awake(now) { return none }
  @begin_second(now)
  @peer(message.from).silent_since = now
  match message.body {
    :report(report) => {
      @collect_allowance(message.from, report.statement)
      if @may_change_requests(@peer(message.from).report, report) {
        @session.are_requests_stale = true
      }

      if @peer(message.from).update(now, report) { @session.review_at = 0 }
      none
    }
    :piece(piece, payload) => {
      @note_change()
      @keep_copy(now, piece, payload)
    }
  }
}

// Step 2. Reviews its decisions if that's due, and returns the messages to send.
pub fn Device.act(edit self, now: Time) -> List<Message> {
  claim if not permits(@hours, now) { result.is_empty() and identical(self, old self) }
  claim keeps_awaited_pieces(old @shelf, @shelf, @peers, now)
  claim follows_alone(old @purse, @purse, now / day)
  claim spent_on(@purse, now / day) == spent_on(old @purse, now / day)
  claim if old @purse.day <= now / day {
    every message in result {
      message.from == @me and is_honest(message, @purse, now / day)
    }
  }

  // What it finishes and what it gets ahead with take at most a second of the wifi, between them.
  claim bytes_in(result) + @bytes_under_way() <= (old self).bytes_under_way() + @wifi

  if not @hours.is_awake(now) { return [] }
  @begin_second(now)
  if now >= @session.review_at { @review(now) }
  if @session.are_requests_stale { @review_requests(now, peer.neighbors(@peers, now)) }

  pieces = @send_pieces(now)
  var messages = if now >= @session.report_at { @report(now) } else { [] }
  messages.append(pieces)
  messages
}

// Step 3 begins: it pays for as many of the bytes that the line can bring now as it can use.
pub fn Device.pay_for_range(edit self, now: Time, capacity: Size) -> Range? {
  claim if not permits(@hours, now) { result is none and identical(self, old self) }

  claim follows_alone(old @purse, @purse, now / day)

  // It fetches not a byte that only missing devices need.
  claim if result is some(range) { not @is_only_for_missing(range.piece, now) }
  claim identical(@shelf, old @shelf)

  // It pays today for exactly the bytes that it asks for.
  claim spent_on(@purse, now / day) == spent_on(old @purse, now / day) + (result?.size else 0)

  if not @wants_line(now) { return none }
  piece = try @fetch
  size = min(min(capacity, @purse.balance), @shelf.bytes_missing(piece))
  if size == 0 { return none }
  @purse.spend(size)
  Range { piece, offset: @shelf.partial(piece).size, size }
}

// Step 3 ends: the bytes that it paid for arrive.
pub fn Device.receive(edit self, now: Time, range: Range, payload: Payload) -> Outcome {
  claim if not permits(@hours, now) { result == :unwanted and identical(self, old self) }
  claim keeps_awaited_pieces(old @shelf, @shelf, @peers, now)

  if not @hours.is_awake(now) { return :unwanted }
  if carrying.needs_room(range.piece, @order, @shelf, @peers, now) { @make_room(now, range.piece) }
  outcome = @shelf.append(range.piece, payload)
  if outcome != :unfinished {
    @fetch = none
    @note_change()
  }

  outcome
}

fn Device.begin_second(edit self, now: Time) {
  proved require permits(@hours, now)

  if now > @session.last_active + 1 { @session = Session(now) }
  @session.last_active = now
  @purse.turn_to(now / day)
}

fn Device.review(edit self, now: Time) {
  claim keeps_awaited_pieces(old @shelf, @shelf, @peers, now)
  claim follows_alone(old @purse, @purse, now / day)

  @session.review_at = now + review_interval
  @release_delivered()

  neighbors = peer.neighbors(@peers, now)
  @review_requests(now, neighbors)

  listened_at = @session.began_at + listening_time
  if now < listened_at {
    @session.review_at = listened_at
    return
  }

  wanted = @review_fetch(now, neighbors)
  if @is_handing_over(now, neighbors) {
    @hand_over(now, neighbors)
  } else {
    outlook = @find_work(now, wanted, neighbors)
    @review_allowance(outlook, neighbors)
  }
}

fn Device.report(edit self, now: Time) -> List<Message> {
  @session.report_at = now + report_interval
  if edit @session.upload is some(upload) { upload.is_announced = true }
  report = Frozen.of(Report {
    sent_at: now,
    holds: @shelf.holdings,
    requests: @session.requests,
    sending: @session.upload.map(upload => upload.sending()),
    fetching: @progress(),
    is_hungry: @session.is_hungry,
    statement: @purse.statement(),
  })

  @peers
    .filter(peer => peer.hours.is_awake(now))
    .map(peer => Message { from: @me, to: peer.number, body: :report(report) })
}

// The piece isn't its own, and some need it, but they're all missing.
spec fn Device.is_only_for_missing(self, piece: Size, now: Time) -> Bool {
  not @shelf.is_own(piece)
    and (any peer in @peers { peer.needs(piece) })
    and every peer in @peers { not peer.is_waiting_for(piece, now) }
}
