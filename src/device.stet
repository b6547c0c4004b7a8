// The rules that one device follows. It knows the plan and the time, and nothing of the simulation.
//
// In each second it's handed its messages, it acts, and then it may use the outside line.
part device/asking, device/sending

import ./amounts { Speed }
import ./audit { follows, follows_alone, is_honest, is_issued, received_on, spent_on }
import ./carrying { keeps_awaited_pieces }
import ./catalog { Catalog }
import ./cutting { safe_piece_size }
import ./fetching
import ./gifts { Later, Outlook }
import ./hours { Hours, Time, day, minute, permits }
import ./line { Line }
import ./message { Ask, Fetching, Message, Report, Sending }
import ./payload { Payload }
import ./peer {
  Neighbor, Peer, are_neighbors, have_same_copies, report_interval, silence_until_missing,
}
import ./plan { Plan }
import ./purse { Purse }
import ./shares { weekly_shares }
import ./sharing { Offer, Request, nobody_offers, only_soonest_offers, sleeps_soonest }
import ./shelf { Outcome, Shelf, keeps_own_pieces, only_loses_unfinished }
import ./sources { Asker, is_unasked }

// Decisions are reviewed when there's news, and this often besides, as bedtimes come nearer.
const review_interval = 30

// A device that has just come on listens for this long, before it uses the outside line.
const listening_time = 2 * report_interval

// A device announces a piece this long before it fetches it, in case another chose it too.
const notice_time = 2

// If another will stay up later, a device spends its last minutes handing over what it has.
const handover_time = 5 * minute

// The bytes of a piece that a device has paid for, and asks the outside server to send.
pub data Range { piece: Size, offset: Size, size: Size }

// What a device keeps only while it's on.
data Session {
  began_at: Time,
  last_active: Time,
  fetch_from: Time = 0,
  review_at: Time = 0,
  report_at: Time = 0,
  is_hungry: Bool = false,
  // Since it last chose whom to ask, a neighbor may have become busy or free.
  are_asks_stale: Bool = false,
  asking: Ask? = none,
  also_asking: List<Ask> = [],
  upload: Upload? = none,
}

fn Session.new(now: Time) -> Session { Session { began_at: now, last_active: now } }

pub type Device {
  pub readonly me: Size,
  pub readonly hours: Hours,
  pub readonly shelf: Shelf,
  pub readonly purse: Purse,
  line: Line,
  wifi: Speed,
  // Every piece, in the order that this device prefers to get them.
  order: List<Size>,
  peers: List<Peer>,
  // The piece that it's getting from outside. An unfinished one is kept overnight.
  fetch: Size? = none,
  session: Session = Session.new(0),
}
  claim @purse.me == @me
  claim every piece in 0..@shelf.slots.size { @order.has(piece) }
  claim every second in @session.began_at + 1..=@session.last_active { permits(@hours, second) }
  claim every method except [peer] { keeps_settings(old self, self) }
  claim every method except [peer] { keeps_own_pieces(old @shelf, @shelf) }
  claim every method except [peer, hear] { hears_nothing(old @peers, @peers) }

// What it knows of each peer's needs, and of how long it's been silent, is the same.
spec fn hears_nothing(before: [Peer], after: [Peer]) -> Bool {
  after.size == before.size and every at, peer in after {
    peer.silent_since == before[at].silent_since
      and peer.report == before[at].report
      and peer.can_use == before[at].can_use
      and peer.missing_after == before[at].missing_after
  }
}

// Its hours, free space and wifi, the files' sizes and the others' hours are all the parent's.
pub spec fn Device.obeys(self, plan: Plan) -> Bool {
  plan.devices.get(@me) is some(listed)
    and @hours == listed.hours
    and @shelf.free == listed.free
    and @wifi == plan.wifi
    and @shelf.catalog.file_sizes == plan.files.map(file => file.size)
    and every peer in @peers {
      plan.devices.get(peer.number)?.hours == peer.hours
        and peer.missing_after == silence_until_missing(@hours, peer.hours)
    }
}

pub spec fn keeps_settings(before: Device, after: Device) -> Bool {
  after.me == before.me
    and after.hours == before.hours
    and after.shelf.free == before.shelf.free
    and after.wifi == before.wifi
    and after.shelf.catalog == before.shelf.catalog
    and after.peers.size == before.peers.size
    and every at, peer in after.peers {
      peer.number == before.peers[at].number
        and peer.hours == before.peers[at].hours
        and peer.missing_after == before.peers[at].missing_after
    }
}

pub fn Device.new(plan: Plan, catalog: Catalog, me: Size) -> Device {
  proved require catalog.file_sizes == plan.files.map(file => file.size)
  claim result.obeys(plan)
  claim is_issued(result.purse, me, weekly_shares(plan))
  claim result.purse.day == 0 and result.purse.spent == 0
  claim every total in result.purse.received { total == 0 }

  left_out = plan.files_left_out()
  in_use = catalog.pieces.filter(piece => not left_out.has(piece.file))
  largest_piece = in_use.map(piece => Int(piece.size)).max() else 0
  time_to_copy = listening_time + largest_piece.ceil_div(plan.wifi)
  var peers = List<Peer>()
  for number, other in plan.devices {
    if number == me { continue }
    is_in_reach = other.hours.time_together(plan.devices[me].hours) >= time_to_copy
    files = if is_in_reach { plan.files_kept_by(number) } else { [] }
    can_use = catalog.pieces.map(piece => files.has(piece.file))
    silence = silence_until_missing(plan.devices[me].hours, other.hours)
    peers.push(Peer(number, other.hours, is_in_reach, silence, can_use))
  }

  own_files = plan.files_kept_by(me)
  safe_size = safe_piece_size(plan, me)
  Device {
    me,
    hours: plan.devices[me].hours,
    shelf: Shelf(catalog, own_files, plan.devices[me].free),
    purse: Purse(me, weekly_shares(plan)),
    line: Line { speed: plan.internet, stream: plan.stream },
    wifi: plan.wifi,
    order: fetching.preferred_order(catalog, me, plan.devices.size, Set.of(own_files), safe_size),
    peers,
  }
}

// The piece isn't its own, and some need it, but they're all missing.
spec fn Device.is_only_for_missing(self, piece: Size, now: Time) -> Bool {
  not @shelf.is_own(piece)
    and (any peer in @peers { peer.needs(piece) })
    and every peer in @peers { not peer.is_waiting_for(piece, now) }
}

fn Device.begin_second(edit self, now: Time) {
  proved require permits(@hours, now)

  if now > @session.last_active + 1 { @session = Session(now) }
  @session.last_active = now
  @purse.turn_to(now / day)
}

fn Device.peer(self, number: Size) -> edit Peer {
  @peers.first_where(peer => peer.number == number) else panic("only peers send messages")
}

// Makes the device review its decisions and tell the others, when it next acts.
fn Device.note_change(edit self) {
  @session.review_at = 0
  @session.report_at = 0
}

// Returns what became of the piece, if the message had one.
pub fn Device.hear(edit self, now: Time, message: Message) -> Outcome? {
  claim if not permits(@hours, now) { result is none and identical(self, old self) }

  claim keeps_awaited_pieces(old @shelf, @shelf, @peers, now)

  // It keeps no copy that only missing devices need.
  claim if result == :stored and message.body is :piece(piece, _) {
    not @is_only_for_missing(piece, now)
  }

  // Any message ends its sender's silence, and nobody else's.
  claim every at, peer in @peers {
    peer.number == message.from or peer.silent_since == old @peers[at].silent_since
  }

  claim if permits(@hours, now) {
    any peer in @peers { peer.number == message.from and peer.silent_since == now }
  }

  // It keeps a piece only if its hours cover all the time that the piece took to send.
  claim if result == :stored and message.body is :piece(_, payload) {
    every ago in 0..payload.size.ceil_div(@wifi) { permits(@hours, now - ago) }
  }

  claim follows(old @purse, @purse, now / day)
  claim spent_on(@purse, now / day) == spent_on(old @purse, now / day)

  // It collects only what the sender says that it gave.
  claim if old @purse.day <= now / day {
    every from: Int {
      received_on(@purse, now / day, from) <= received_on(old @purse, now / day, from)
        or (from == message.from
          and message.body is :report(report)
          and report.statement.day == now / day
          and report.statement.given.get(@purse.me) == received_on(@purse, now / day, from))
    }
  }

  if not @hours.is_awake(now) { return none }
  @begin_second(now)
  @peer(message.from).silent_since = now
  match message.body {
    :report(report) => {
      balance = @purse.balance
      @purse.collect(message.from, report.statement)
      if @purse.balance != balance { @note_change() }
      if @may_change_asks(@peer(message.from).report, report) { @session.are_asks_stale = true }
      if @peer(message.from).update(now, report) { @session.review_at = 0 }
      none
    }
    :piece(piece, payload) => {
      @note_change()

      // If it was off for part of the time that the piece took to send, it missed some.
      if now - @session.began_at < payload.size.ceil_div(@wifi) { return :unwanted }
      @keep_copy(now, piece, payload)
    }
  }
}

// Room is made only for a copy that's sound.
fn Device.keep_copy(edit self, now: Time, piece: Size, payload: Payload) -> Outcome {
  claim keeps_awaited_pieces(old @shelf, @shelf, @peers, now)

  if carrying.is_only_for_missing(piece, @shelf, @peers, now) { return :unwanted }
  if carrying.needs_room(piece, @order, @shelf, @peers, now) {
    if not @shelf.slots[piece].piece.matches(payload) { return :damaged }
    @make_room(now, piece)
  }

  @shelf.store(piece, payload)
}

fn Device.release_delivered(edit self) {
  claim every now: Int { keeps_awaited_pieces(old @shelf, @shelf, @peers, now) }

  for piece in carrying.to_release(@order, @shelf, @peers) { @shelf.discard(piece) }
}

// This waits until the piece begins to arrive. Until then, a neighbor may take the piece over, or a
// missing device may come back.
fn Device.make_room(edit self, now: Time, piece: Size) {
  claim keeps_awaited_pieces(old @shelf, @shelf, @peers, now)

  // A report earlier in this second may have made some room free.
  @release_delivered()
  while @shelf.shortfall(piece) > 0 {
    next = carrying.next_to_let_go(@shelf.shortfall(piece), @order, @shelf, @peers, now)
    @shelf.discard(next else panic("room is made only when there's enough to reclaim"))
  }

  @session.report_at = 0
}

// Runs once a second, and returns the messages to send.
pub fn Device.act(edit self, now: Time) -> List<Message> {
  claim if not permits(@hours, now) { result.is_empty() and identical(self, old self) }
  claim keeps_awaited_pieces(old @shelf, @shelf, @peers, now)
  claim follows_alone(old @purse, @purse, now / day)
  claim spent_on(@purse, now / day) == spent_on(old @purse, now / day)
  claim if old @purse.day <= now / day {
    every message in result {
      message.from == @me and is_honest(message, @purse, now / day)
    }
  }

  // What it finishes and what it gets ahead with take at most a second of the wifi, between them.
  claim bytes_in(result) + @bytes_under_way() <= (old self).bytes_under_way() + @wifi

  if not @hours.is_awake(now) { return [] }
  @begin_second(now)
  if now >= @session.review_at { @review(now) }
  if @session.are_asks_stale { @review_asks(now, peer.neighbors(@peers, now)) }

  pieces = @send_pieces(now)
  var messages = if now >= @session.report_at { @report(now) } else { [] }
  messages.append(pieces)
  messages
}

fn Device.review(edit self, now: Time) {
  claim keeps_awaited_pieces(old @shelf, @shelf, @peers, now)
  claim follows_alone(old @purse, @purse, now / day)

  @session.review_at = now + review_interval
  @release_delivered()

  neighbors = peer.neighbors(@peers, now)
  @review_asks(now, neighbors)

  listened_at = @session.began_at + listening_time
  if now < listened_at {
    @session.review_at = listened_at
    return
  }

  var to_fetch = carrying.to_fetch(@order, @shelf, @peers, @session.began_at, now)
  if @progress() is some(mine) {
    is_beaten = neighbors.any(
      neighbor => fetching.gives_way(@me, mine, neighbor) and @peer(neighbor.number).is_in_reach
    )
    if is_beaten { @abandon_fetch() } else if not to_fetch.has(mine.piece) { @set_fetch_aside() }
  }

  if @is_handing_over(now, neighbors) {
    @hand_over(now, neighbors)
  } else {
    if @fetch is some(piece) and to_fetch.find(piece) is some(at) { _ = to_fetch.remove(at) }
    @find_work(now, to_fetch, neighbors)
  }
}

// A short stay keeps its first half for fetching, or the device might never get to fetch.
fn Device.is_handing_over(self, now: Time, neighbors: [Neighbor]) -> Bool {
  time_left = @hours.time_left(now)
  time_left <= min(handover_time, now - @session.began_at)
    and neighbors.any(neighbor => neighbor.time_left > time_left)
}

// Starts no new piece, so that what the device has can be copied before it sleeps.
fn Device.hand_over(edit self, now: Time, neighbors: [Neighbor]) {
  time_left = @hours.time_left(now)
  wakes_at = now + time_left + @hours.time_to_wake(now + time_left)
  outlook: Outlook = if wakes_at / day == now / day {
    :pausing(@look_ahead(now, wakes_at))
  } else {
    :leaving
  }

  @review_allowance(outlook, neighbors.filter(neighbor => neighbor.time_left > time_left))
}

fn Device.look_ahead(self, now: Time, back_at: Time) -> Later {
  midnight = (now / day + 1) * day
  company = @peers.filter(peer => peer.hours.time_shared(@hours, back_at, midnight) > 0)
  absent = @peers.filter(peer => peer.hours.time_shared(@hours, back_at, midnight) == 0)
  pieces = carrying.to_fetch_later(@order, @shelf, company, absent, now)
  wanted = pieces.filter(piece => piece != @fetch)
  time_left = @hours.time_left(back_at)
  Later {
    back_in: back_at - now,
    wanted: fetching.bytes_to_fetch(wanted, @shelf, @peers, @wifi, back_at, time_left),
    capacity: @line.capacity(@hours, back_at, midnight),
    others_capacity: @peers.sum(peer => i128(@line.capacity(peer.hours, now, midnight))),
  }
}

fn Device.find_work(edit self, now: Time, wanted: [Size], neighbors: [Neighbor]) {
  next = fetching.choose_fetch(wanted, @shelf, @peers, @wifi, now, @hours.time_left(now))
  if @fetch is none and next is not none and @purse.balance > 0 {
    @fetch = next
    @session.report_at = now
    @session.fetch_from = if neighbors.is_empty() { now } else { now + notice_time }
  }

  @review_allowance(if next is none { :idle } else { :busy }, neighbors)
}

fn Device.review_allowance(edit self, outlook: Outlook, neighbors: [Neighbor]) {
  claim every today: Int { follows_alone(old @purse, @purse, today) }

  committed = if @fetch is some(piece) { @shelf.bytes_missing(piece) } else { 0 }
  is_hungry = outlook == :busy or @purse.balance < committed
  if is_hungry != @session.is_hungry { @session.report_at = 0 }
  @session.is_hungry = is_hungry

  gift = gifts.choose_gift(@purse, committed, outlook, neighbors) else return
  @purse.give(gift.to, gift.bytes)
  @session.report_at = 0
}

fn Device.progress(self) -> Fetching? {
  piece = try @fetch
  Fetching { piece, bytes: @shelf.partial(piece).size }
}

fn Device.abandon_fetch(edit self) {
  claim every piece in 0..@shelf.slots.size { not (old @shelf).has(piece) or @shelf.has(piece) }

  if @fetch.take() is some(piece) and not @shelf.has(piece) { @shelf.discard(piece) }
  @session.report_at = 0
}

// Keeps what has arrived. A piece for another may take days, and is set aside each time that the
// device comes on, until it hears that the piece is still needed.
fn Device.set_fetch_aside(edit self) {
  @fetch = none
  @session.report_at = 0
}

fn Device.report(edit self, now: Time) -> List<Message> {
  @session.report_at = now + report_interval
  if edit @session.upload is some(upload) { upload.is_announced = true }
  report = Frozen.of(Report {
    sent_at: now,
    holds: @shelf.holdings,
    asking: @session.asking,
    also_asking: @session.also_asking,
    sending: @session.upload.map(upload => upload.sending()),
    fetching: @progress(),
    is_hungry: @session.is_hungry,
    statement: @purse.statement(),
  })

  @peers
    .filter(peer => peer.hours.is_awake(now))
    .map(peer => Message { from: @me, to: peer.number, body: :report(report) })
}

pub fn Device.wants_line(self, now: Time) -> Bool {
  @fetch is some(piece)
    and @hours.is_awake(now)
    and now >= max(@session.fetch_from, @session.began_at + listening_time)
    and @purse.day == now / day
    and @purse.balance > 0
    and not carrying.is_only_for_missing(piece, @shelf, @peers, now)
}

// Pays for as many of the bytes that the line can bring in this second as it can use.
pub fn Device.request(edit self, now: Time, capacity: Size) -> Range? {
  claim if not permits(@hours, now) { result is none and identical(self, old self) }

  claim follows_alone(old @purse, @purse, now / day)

  // It fetches not a byte that only missing devices need.
  claim if result is some(range) { not @is_only_for_missing(range.piece, now) }
  claim identical(@shelf, old @shelf)

  // It pays today for exactly the bytes that it asks for.
  claim spent_on(@purse, now / day) == spent_on(old @purse, now / day) + (result?.size else 0)

  if not @wants_line(now) { return none }
  piece = try @fetch
  size = min(min(capacity, @purse.balance), @shelf.bytes_missing(piece))
  if size == 0 { return none }
  @purse.spend(size)
  Range { piece, offset: @shelf.partial(piece).size, size }
}

pub fn Device.receive(edit self, now: Time, range: Range, payload: Payload) -> Outcome {
  claim if not permits(@hours, now) { result == :unwanted and identical(self, old self) }
  claim keeps_awaited_pieces(old @shelf, @shelf, @peers, now)

  if not @hours.is_awake(now) { return :unwanted }
  if carrying.needs_room(range.piece, @order, @shelf, @peers, now) { @make_room(now, range.piece) }
  outcome = @shelf.append(range.piece, payload)
  if outcome != :unfinished {
    @fetch = none
    @note_change()
  }

  outcome
}

// The device has heard nothing, stored nothing, and neither spent nor given any allowance.
pub spec fn does_nothing(before: Device, after: Device) -> Bool {
  after.peers == before.peers
    and after.purse == before.purse
    and only_loses_unfinished(before.shelf, after.shelf)
}

// A sudden shutdown. Checked pieces, the purse and the peers' reports are saved as they change, so
// they survive. Unfinished pieces don't.
pub fn Device.lose_power(edit self) {
  claim does_nothing(old self, self)

  @shelf.discard_unfinished()
  @fetch = none
  @session = Session(0)
}
