// The rules that one device follows. It knows the plan and the time, and nothing of the simulation.
//
// In each second it's handed its messages, it acts, and then it may use the outside line.
import ./amounts { Speed }
import ./audit { follows, follows_alone, is_honest, is_issued, received_on, spent_on }
import ./carrying { keeps_awaited_pieces }
import ./catalog { Catalog }
import ./cutting { safe_piece_size }
import ./fetching
import ./gifts { Later, Outlook }
import ./hours { Hours, Time, day, minute, permits }
import ./line { Line }
import ./message { Ask, Fetching, Message, Report, Sending }
import ./payload { Payload }
import ./peer {
  Neighbor, Peer, are_neighbors, have_same_copies, report_interval, silence_until_missing,
}
import ./plan { Plan }
import ./purse { Purse }
import ./shares { weekly_shares }
import ./sharing { Offer, Request, nobody_offers, only_soonest_offers, sleeps_soonest }
import ./shelf { Outcome, Shelf, keeps_own_pieces, only_loses_unfinished }
import ./sources { Asker, is_unasked }

// Decisions are reviewed when there's news, and this often besides, as bedtimes come nearer.
const review_interval = 30

// A device that has just come on listens for this long, before it uses the outside line.
const listening_time = 2 * report_interval

// A device announces a piece this long before it fetches it, in case another chose it too.
const notice_time = 2

// A device asks for this many seconds of the wifi beyond the piece that may be under way, so that
// its next request arrives before the sender runs out.
const time_asked_ahead = report_interval

// If another will stay up later, a device spends its last minutes handing over what it has.
const handover_time = 5 * minute

// The bytes of a piece that a device has paid for, and asks the outside server to send.
pub data Range { piece: Size, offset: Size, size: Size }

data Upload { to: Size, piece: Size, bytes_sent: Size = 0, is_announced: Bool = false }

fn Upload.sending(self) -> Sending { Sending { to: @to, piece: @piece } }

// What a device keeps only while it's on.
data Session {
  began_at: Time,
  last_active: Time,
  fetch_from: Time = 0,
  review_at: Time = 0,
  report_at: Time = 0,
  is_hungry: Bool = false,
  // Since it last chose whom to ask, a neighbor may have become busy or free.
  are_asks_stale: Bool = false,
  asking: Ask? = none,
  also_asking: List<Ask> = [],
  upload: Upload? = none,
}

fn Session.new(now: Time) -> Session { Session { began_at: now, last_active: now } }

pub type Device {
  pub readonly me: Size,
  pub readonly hours: Hours,
  pub readonly shelf: Shelf,
  pub readonly purse: Purse,
  line: Line,
  wifi: Speed,
  // Every piece, in the order that this device prefers to get them.
  order: List<Size>,
  peers: List<Peer>,
  // The piece that it's getting from outside. An unfinished one is kept overnight.
  fetch: Size? = none,
  session: Session = Session.new(0),
}
  claim @purse.me == @me
  claim every piece in 0..@shelf.slots.size { @order.has(piece) }
  claim every second in @session.began_at + 1..=@session.last_active { permits(@hours, second) }
  claim every method except [peer] { keeps_settings(old self, self) }
  claim every method except [peer] { keeps_own_pieces(old @shelf, @shelf) }
  claim every method except [peer, hear] { hears_nothing(old @peers, @peers) }

// What it knows of each peer's needs, and of how long it's been silent, is the same.
spec fn hears_nothing(before: [Peer], after: [Peer]) -> Bool {
  after.size == before.size and every at, peer in after {
    peer.silent_since == before[at].silent_since
      and peer.report == before[at].report
      and peer.can_use == before[at].can_use
      and peer.missing_after == before[at].missing_after
  }
}

// Its hours, free space and wifi, the files' sizes and the others' hours are all the parent's.
pub spec fn Device.obeys(self, plan: Plan) -> Bool {
  plan.devices.get(@me) is some(listed)
    and @hours == listed.hours
    and @shelf.free == listed.free
    and @wifi == plan.wifi
    and @shelf.catalog.file_sizes == plan.files.map(file => file.size)
    and every peer in @peers {
      plan.devices.get(peer.number)?.hours == peer.hours
        and peer.missing_after == silence_until_missing(@hours, peer.hours)
    }
}

pub spec fn keeps_settings(before: Device, after: Device) -> Bool {
  after.me == before.me
    and after.hours == before.hours
    and after.shelf.free == before.shelf.free
    and after.wifi == before.wifi
    and after.shelf.catalog == before.shelf.catalog
    and after.peers.size == before.peers.size
    and every at, peer in after.peers {
      peer.number == before.peers[at].number
        and peer.hours == before.peers[at].hours
        and peer.missing_after == before.peers[at].missing_after
    }
}

pub fn Device.new(plan: Plan, catalog: Catalog, me: Size) -> Device {
  proved require catalog.file_sizes == plan.files.map(file => file.size)
  claim result.obeys(plan)
  claim is_issued(result.purse, me, weekly_shares(plan))
  claim result.purse.day == 0 and result.purse.spent == 0
  claim every total in result.purse.received { total == 0 }

  left_out = plan.files_left_out()
  in_use = catalog.pieces.filter(piece => not left_out.has(piece.file))
  largest_piece = in_use.map(piece => Int(piece.size)).max() else 0
  time_to_copy = listening_time + largest_piece.ceil_div(plan.wifi)
  var peers = List<Peer>()
  for number, other in plan.devices {
    if number == me { continue }
    is_in_reach = other.hours.time_together(plan.devices[me].hours) >= time_to_copy
    files = if is_in_reach { plan.files_kept_by(number) } else { [] }
    can_use = catalog.pieces.map(piece => files.has(piece.file))
    silence = silence_until_missing(plan.devices[me].hours, other.hours)
    peers.push(Peer(number, other.hours, is_in_reach, silence, can_use))
  }

  own_files = plan.files_kept_by(me)
  safe_size = safe_piece_size(plan, me)
  Device {
    me,
    hours: plan.devices[me].hours,
    shelf: Shelf(catalog, own_files, plan.devices[me].free),
    purse: Purse(me, weekly_shares(plan)),
    line: Line { speed: plan.internet, stream: plan.stream },
    wifi: plan.wifi,
    order: fetching.preferred_order(catalog, me, plan.devices.size, Set.of(own_files), safe_size),
    peers,
  }
}

// The piece isn't its own, and some need it, but they're all missing.
spec fn Device.is_only_for_missing(self, piece: Size, now: Time) -> Bool {
  not @shelf.is_own(piece)
    and (any peer in @peers { peer.needs(piece) })
    and every peer in @peers { not peer.is_waiting_for(piece, now) }
}

fn Device.begin_second(edit self, now: Time) {
  proved require permits(@hours, now)

  if now > @session.last_active + 1 { @session = Session(now) }
  @session.last_active = now
  @purse.turn_to(now / day)
}

fn Device.peer(self, number: Size) -> edit Peer {
  @peers.first_where(peer => peer.number == number) else panic("only peers send messages")
}

// Makes the device review its decisions and tell the others, when it next acts.
fn Device.note_change(edit self) {
  @session.review_at = 0
  @session.report_at = 0
}

// Who is busy matters only to a device that's asking, or that may have to ask for a copy again.
fn Device.may_change_asks(self, before: Report, after: Report) -> Bool {
  (@session.asking is not none or before.sending?.to == @me) and not after.has_same_partners(before)
}

// Returns what became of the piece, if the message had one.
pub fn Device.hear(edit self, now: Time, message: Message) -> Outcome? {
  claim if not permits(@hours, now) { result is none and identical(self, old self) }

  claim keeps_awaited_pieces(old @shelf, @shelf, @peers, now)

  // It keeps no copy that only missing devices need.
  claim if result == :stored and message.body is :piece(piece, _) {
    not @is_only_for_missing(piece, now)
  }

  // Any message ends its sender's silence, and nobody else's.
  claim every at, peer in @peers {
    peer.number == message.from or peer.silent_since == old @peers[at].silent_since
  }

  claim if permits(@hours, now) {
    any peer in @peers { peer.number == message.from and peer.silent_since == now }
  }

  // It keeps a piece only if its hours cover all the time that the piece took to send.
  claim if result == :stored and message.body is :piece(_, payload) {
    every ago in 0..payload.size.ceil_div(@wifi) { permits(@hours, now - ago) }
  }

  claim follows(old @purse, @purse, now / day)
  claim spent_on(@purse, now / day) == spent_on(old @purse, now / day)

  // It collects only what the sender says that it gave.
  claim if old @purse.day <= now / day {
    every from: Int {
      received_on(@purse, now / day, from) <= received_on(old @purse, now / day, from)
        or (from == message.from
          and message.body is :report(report)
          and report.statement.day == now / day
          and report.statement.given.get(@purse.me) == received_on(@purse, now / day, from))
    }
  }

  if not @hours.is_awake(now) { return none }
  @begin_second(now)
  @peer(message.from).silent_since = now
  match message.body {
    :report(report) => {
      balance = @purse.balance
      @purse.collect(message.from, report.statement)
      if @purse.balance != balance { @note_change() }
      if @may_change_asks(@peer(message.from).report, report) { @session.are_asks_stale = true }
      if @peer(message.from).update(now, report) { @session.review_at = 0 }
      none
    }
    :piece(piece, payload) => {
      @note_change()

      // If it was off for part of the time that the piece took to send, it missed some.
      if now - @session.began_at < payload.size.ceil_div(@wifi) { return :unwanted }
      @keep_copy(now, piece, payload)
    }
  }
}

// Room is made only for a copy that's sound.
fn Device.keep_copy(edit self, now: Time, piece: Size, payload: Payload) -> Outcome {
  claim keeps_awaited_pieces(old @shelf, @shelf, @peers, now)

  if carrying.is_only_for_missing(piece, @shelf, @peers, now) { return :unwanted }
  if carrying.needs_room(piece, @order, @shelf, @peers, now) {
    if not @shelf.slots[piece].piece.matches(payload) { return :damaged }
    @make_room(now, piece)
  }

  @shelf.store(piece, payload)
}

fn Device.release_delivered(edit self) {
  claim every now: Int { keeps_awaited_pieces(old @shelf, @shelf, @peers, now) }

  for piece in carrying.to_release(@order, @shelf, @peers) { @shelf.discard(piece) }
}

// This waits until the piece begins to arrive. Until then, a neighbor may take the piece over, or a
// missing device may come back.
fn Device.make_room(edit self, now: Time, piece: Size) {
  claim keeps_awaited_pieces(old @shelf, @shelf, @peers, now)

  // A report earlier in this second may have made some room free.
  @release_delivered()
  while @shelf.shortfall(piece) > 0 {
    next = carrying.next_to_let_go(@shelf.shortfall(piece), @order, @shelf, @peers, now)
    @shelf.discard(next else panic("room is made only when there's enough to reclaim"))
  }

  @session.report_at = 0
}

spec fn bytes_in(messages: [Message]) -> Int {
  messages.sum(message => if message.body is :piece(_, payload) { payload.size } else { 0 })
}

// What it has sent of a piece that isn't finished yet.
spec fn Device.bytes_under_way(self) -> Int { @session.upload?.bytes_sent else 0 }

// Runs once a second, and returns the messages to send.
pub fn Device.act(edit self, now: Time) -> List<Message> {
  claim if not permits(@hours, now) { result.is_empty() and identical(self, old self) }
  claim keeps_awaited_pieces(old @shelf, @shelf, @peers, now)
  claim follows_alone(old @purse, @purse, now / day)
  claim spent_on(@purse, now / day) == spent_on(old @purse, now / day)
  claim if old @purse.day <= now / day {
    every message in result {
      message.from == @me and is_honest(message, @purse, now / day)
    }
  }

  // What it finishes and what it gets ahead with take at most a second of the wifi, between them.
  claim bytes_in(result) + @bytes_under_way() <= (old self).bytes_under_way() + @wifi

  if not @hours.is_awake(now) { return [] }
  @begin_second(now)
  if now >= @session.review_at { @review(now) }
  if @session.are_asks_stale { @review_asks(now, peer.neighbors(@peers, now)) }

  pieces = @send_pieces(now)
  var messages = if now >= @session.report_at { @report(now) } else { [] }
  messages.append(pieces)
  messages
}

// It lacks the piece, and either it's for its own child or it has to be rescued: there's room for
// it or room can be made, a peer that isn't missing needs it, and all who offer it go to bed first.
spec fn Device.should_copy(self, piece: Size, now: Time) -> Bool {
  if @shelf.is_own(piece) { return not @shelf.has(piece) }
  @shelf.can_take(piece, freed: carrying.room_to_reclaim(@order, @shelf, @peers, now))
    and (any peer in @peers { peer.is_waiting_for(piece, now) })
    and every holder in @peers {
      if holder.offers(piece, now) { holder.hours.time_left(now) < @hours.time_left(now) }
    }
}

// The piece can be asked for and sent before either device goes to bed.
spec fn Device.has_time_to_copy(self, piece: Size, holder: Peer, now: Time) -> Bool {
  seconds = 2 + @shelf.slots[piece].piece.size.ceil_div(@wifi)
  seconds <= @hours.time_left(now) and seconds <= holder.hours.time_left(now)
}

// It should copy the piece, only the first to sleep has it, and there's still time.
spec fn Device.is_urgent(self, piece: Size, now: Time) -> Bool {
  @should_copy(piece, now) and only_soonest_offers(piece, @peers, now) and any holder in @peers {
    holder.offers(piece, now) and @has_time_to_copy(piece, holder, now)
  }
}

fn Device.can_arrive(self, piece: Size, holder: Neighbor, time_left: Int) -> Bool {
  holder.has(piece)
    and sharing.time_to_copy(@shelf.slots[piece].piece.size, @wifi)
      <= min(time_left, holder.time_left)
}

spec fn Device.can_be_met(self, ask: Ask, now: Time, neighbors: [Neighbor]) -> Bool {
  any source in neighbors {
    source.number == ask.source and every piece in ask.pieces {
      piece < @shelf.slots.size and @can_arrive(piece, source, @hours.time_left(now))
    }
  }
}

fn Device.asker(self) -> Asker {
  Asker {
    me: @me,
    holds: @shelf.holdings,
    asking: @session.asking,
    also_asking: @session.also_asking,
  }
}

// Its main request, and any to helpers. No piece is in two of them.
fn Device.choose_asks(self, now: Time, neighbors: [Neighbor]) -> (Ask?, List<Ask>) {
  proved require are_neighbors(neighbors, @peers, now) and have_same_copies(neighbors, @peers, now)

  // If any piece is urgent it asks, and for no other kind ahead of that piece.
  claim every piece in 0..@shelf.slots.size {
    if @is_urgent(piece, now) {
      result.0 is some(ask) and ask.pieces.size > 0 and every at, asked in ask.pieces {
        only_soonest_offers(asked, @peers, now) or ask.pieces[..at].has(piece)
      }
    }
  }

  claim if result.0 is some(ask) {
    every piece in ask.pieces {
      @should_copy(piece, now)
        and any peer in @peers { peer.number == ask.source and peer.offers(piece, now) }
    }
  }

  // It never spends its turn on a piece that can't arrive.
  claim if result.0 is some(ask) {
    every piece in ask.pieces {
      any peer in @peers {
        peer.number == ask.source and @has_time_to_copy(piece, peer, now)
      }
    }
  }

  // What it asks of helpers can arrive too, and takes no room that an urgent piece could need.
  claim every ask in result.1 {
    every piece in ask.pieces {
      @shelf.is_own(piece) and any peer in @peers {
        peer.number == ask.source
          and peer.offers(piece, now)
          and @has_time_to_copy(piece, peer, now)
      }
    }
  }

  offers = @offers_to_take(now, neighbors)
  prove every offer in offers {
    sharing.only_soonest_has(offer.piece, neighbors)
      == only_soonest_offers(offer.piece, @peers, now)
  } by {
    // The offers are ranked by the neighbors, and the claims speak of the peers.
    sharing.same_rule(offer.piece, neighbors, @peers, now)
  }

  var main = @main_ask(now, offers, neighbors) else return (none, [])
  others = @ask_helpers(now, main, offers, neighbors)
  overlap = main.pieces[1..].find_where(piece => others.any(ask => ask.pieces.has(piece)))
  if overlap is some(at) { main.pieces.truncate(1 + at) }
  (main, others)
}

// All that it should copy and has time for, with the most urgent first.
fn Device.offers_to_take(self, now: Time, neighbors: [Neighbor]) -> List<Offer> {
  proved require are_neighbors(neighbors, @peers, now) and have_same_copies(neighbors, @peers, now)
  claim sharing.are_ranked(result, neighbors)
  claim every offer in result {
    @should_copy(offer.piece, now)
      and any holder in neighbors { @can_arrive(offer.piece, holder, @hours.time_left(now)) }
  }

  claim every piece in 0..@shelf.slots.size {
    if @is_urgent(piece, now) {
      any offer in result { offer.piece == piece }
    }
  }

  time_left = @hours.time_left(now)
  wanted = carrying.to_copy(@order, @shelf, @peers, neighbors, now, time_left)
  prove every piece: Size {
    if only_soonest_offers(piece, @peers, now) {
      any neighbor in neighbors { neighbor.has(piece) }
    }
  }

  prove every piece in 0..@shelf.slots.size {
    if @should_copy(piece, now) and only_soonest_offers(piece, @peers, now) { wanted.has(piece) }
  }

  coming = sources.already_coming(@me, neighbors)
  prove every piece in coming { not only_soonest_offers(piece, @peers, now) }
  prove every piece in 0..@shelf.slots.size {
    if @is_urgent(piece, now) {
      any holder in neighbors { @can_arrive(piece, holder, time_left) }
    }
  }

  to_copy = wanted.filter(piece => {
    not coming.has(piece) and neighbors.any(holder => @can_arrive(piece, holder, time_left))
  })

  prove every piece in 0..@shelf.slots.size {
    if @is_urgent(piece, now) { to_copy.has(piece) }
  }

  sharing.rank_offers(to_copy, neighbors)
}

// The main request goes to a holder of the most urgent piece.
fn Device.main_ask(self, now: Time, offers: [Offer], neighbors: [Neighbor]) -> Ask? {
  proved require sharing.are_ranked(offers, neighbors)
  proved require every offer in offers { offer.piece < @shelf.slots.size }
  claim if offers.first() is some(first)
      and any holder in neighbors { @can_arrive(first.piece, holder, @hours.time_left(now)) } {
    result is not none
  }

  claim if result is some(ask) {
    ask.pieces.size > 0
      and @can_be_met(ask, now, neighbors)
      and sharing.puts_urgent_first(ask.pieces, offers, neighbors)
      and every piece in ask.pieces {
        any offer in offers { offer.piece == piece }
      }
  }

  piece = (try offers.first()).piece
  time_left = @hours.time_left(now)
  holders = neighbors.filter(holder => @can_arrive(piece, holder, time_left))
  source = try @asker().choose_source(piece, holders, neighbors)
  @ask_for(sharing.best_offers_from(source, offers).map(offer => offer.piece), source, now)
}

// If the main request has to wait, or won't last, it turns to free neighbors for its own pieces.
fn Device.ask_helpers(
  self,
  now: Time,
  main: Ask,
  offers: [Offer],
  neighbors: [Neighbor],
) -> List<Ask> {
  claim every ask in result {
    @can_be_met(ask, now, neighbors) and every piece in ask.pieces { @shelf.is_own(piece) }
  }

  // It doesn't just wait at a busy source, if a free neighbor could give it another of its pieces.
  claim if any source in neighbors {
    source.number == main.source and sources.is_busy(source, neighbors)
  } {
    every helper in neighbors {
      every offer in offers {
        if is_unasked(helper, neighbors)
            and @shelf.is_own(offer.piece)
            and offer.piece != main.pieces[0]
            and @can_arrive(offer.piece, helper, @hours.time_left(now)) {
          result.size > 0
        }
      }
    }
  }

  claim every ask in result {
    any helper in neighbors {
      helper.number == ask.source and not sources.is_busy(helper, neighbors)
    }
  }

  must_wait =
    neighbors.any(source => source.number == main.source and sources.is_busy(source, neighbors))
  var bytes_to_ask = if @has_just_come_on(now) { 1 } else { time_asked_ahead * @wifi }
  if not must_wait { bytes_to_ask -= @shelf.size_of(main.pieces) }
  if bytes_to_ask <= 0 { return [] }

  asker = @asker()
  var free = neighbors.filter(helper => asker.finds_free(helper, neighbors))
  if free.is_empty() { return [] }

  // The first piece keeps its place in a busy source's queue.
  left_to_source = if must_wait { main.pieces[..1] } else { main.pieces[..] }
  var rest = offers.map(offer => offer.piece)
  rest.retain(piece => @shelf.is_own(piece) and not left_to_source.has(piece))

  time_left = @hours.time_left(now)
  var asks = List<Ask>()
  spec at_first = (rest, free)
  while bytes_to_ask > 0 {
    invariant every piece in rest { piece < @shelf.slots.size and @shelf.is_own(piece) }
    invariant every helper in free {
      neighbors.has(helper) and not sources.is_busy(helper, neighbors)
    }

    invariant every ask in asks {
      any helper in neighbors {
        helper.number == ask.source and not sources.is_busy(helper, neighbors)
      }
    }

    invariant asks.size > 0 or (rest == at_first.0 and free == at_first.1 and bytes_to_ask > 0)
    invariant every ask in asks {
      @can_be_met(ask, now, neighbors) and every piece in ask.pieces { @shelf.is_own(piece) }
    }

    rest.retain(piece => free.any(helper => @can_arrive(piece, helper, time_left)))
    next = rest.first() else break
    helper = asker.choose_helper(free.filter(holder => @can_arrive(next, holder, time_left)), main)
    ask = @ask_for(rest.filter(piece => @can_arrive(piece, helper, time_left)), helper, now)
    rest.retain(piece => not ask.pieces.has(piece))
    free.retain(other => other.number != helper.number)

    // The source itself may be holding back, so it isn't counted on for more.
    if helper.number != main.source { bytes_to_ask -= @shelf.size_of(ask.pieces) }
    asks.push(ask)
  }

  asks
}

// It may not have heard yet from the one that sleeps soonest.
fn Device.has_just_come_on(self, now: Time) -> Bool { now < @session.began_at + report_interval }

// Enough of the pieces to keep the sender busy, as far as there's the time and the room for them.
fn Device.ask_for(self, take pieces: List<Size>, source: Neighbor, now: Time) -> Ask {
  claim result.source == source.number
  claim result.pieces.size <= (old pieces).size
    and result.pieces == (old pieces)[..result.pieces.size]

  claim every at, piece in result.pieces {
    at == 0
      or sharing.time_to_copy(@shelf.slots[piece].piece.size, @wifi)
        <= min(@hours.time_left(now), source.time_left)
  }

  pieces.truncate(@how_many_to_ask(pieces, min(@hours.time_left(now), source.time_left), now))
  Ask { pieces, source: source.number }
}

fn Device.how_many_to_ask(self, pieces: [Size], time_left: Int, now: Time) -> Size {
  claim if pieces.size > 0 { result > 0 }
  claim every at, piece in pieces {
    if 0 < at < result {
      sharing.time_to_copy(@shelf.slots[piece].piece.size, @wifi) <= time_left
    }
  }

  if @has_just_come_on(now) { return 1 }

  var room = @shelf.spare_room() + carrying.room_to_reclaim(@order, @shelf, @peers, now)
  var bytes = 0, largest = 0
  for at, piece in pieces {
    if bytes - largest >= time_asked_ahead * @wifi { return at }
    size = @shelf.slots[piece].piece.size
    bytes += size
    largest = max(largest, size)
    room -= @shelf.room_needed(piece)
    if at > 0 and (room < 0 or sharing.time_to_copy(bytes, @wifi) > time_left) { return at }
  }

  pieces.size
}

fn Device.review_asks(edit self, now: Time, neighbors: [Neighbor]) {
  proved require are_neighbors(neighbors, @peers, now) and have_same_copies(neighbors, @peers, now)

  (asking, also_asking) = @choose_asks(now, neighbors)
  if asking != @session.asking or also_asking != @session.also_asking { @session.report_at = now }
  @session.asking = asking
  @session.also_asking = also_asking
  @session.are_asks_stale = false
}

fn Device.review(edit self, now: Time) {
  claim keeps_awaited_pieces(old @shelf, @shelf, @peers, now)
  claim follows_alone(old @purse, @purse, now / day)

  @session.review_at = now + review_interval
  @release_delivered()

  neighbors = peer.neighbors(@peers, now)
  @review_asks(now, neighbors)

  listened_at = @session.began_at + listening_time
  if now < listened_at {
    @session.review_at = listened_at
    return
  }

  var to_fetch = carrying.to_fetch(@order, @shelf, @peers, @session.began_at, now)
  if @progress() is some(mine) {
    is_beaten = neighbors.any(
      neighbor => fetching.gives_way(@me, mine, neighbor) and @peer(neighbor.number).is_in_reach
    )
    if is_beaten { @abandon_fetch() } else if not to_fetch.has(mine.piece) { @set_fetch_aside() }
  }

  if @is_handing_over(now, neighbors) {
    @hand_over(now, neighbors)
  } else {
    if @fetch is some(piece) and to_fetch.find(piece) is some(at) { _ = to_fetch.remove(at) }
    @find_work(now, to_fetch, neighbors)
  }
}

// A short stay keeps its first half for fetching, or the device might never get to fetch.
fn Device.is_handing_over(self, now: Time, neighbors: [Neighbor]) -> Bool {
  time_left = @hours.time_left(now)
  time_left <= min(handover_time, now - @session.began_at)
    and neighbors.any(neighbor => neighbor.time_left > time_left)
}

// Starts no new piece, so that what the device has can be copied before it sleeps.
fn Device.hand_over(edit self, now: Time, neighbors: [Neighbor]) {
  time_left = @hours.time_left(now)
  wakes_at = now + time_left + @hours.time_to_wake(now + time_left)
  outlook: Outlook = if wakes_at / day == now / day {
    :pausing(@look_ahead(now, wakes_at))
  } else {
    :leaving
  }

  @review_allowance(outlook, neighbors.filter(neighbor => neighbor.time_left > time_left))
}

fn Device.look_ahead(self, now: Time, back_at: Time) -> Later {
  midnight = (now / day + 1) * day
  company = @peers.filter(peer => peer.hours.time_shared(@hours, back_at, midnight) > 0)
  absent = @peers.filter(peer => peer.hours.time_shared(@hours, back_at, midnight) == 0)
  pieces = carrying.to_fetch_later(@order, @shelf, company, absent, now)
  wanted = pieces.filter(piece => piece != @fetch)
  time_left = @hours.time_left(back_at)
  Later {
    back_in: back_at - now,
    wanted: fetching.bytes_to_fetch(wanted, @shelf, @peers, @wifi, back_at, time_left),
    capacity: @line.capacity(@hours, back_at, midnight),
    others_capacity: @peers.sum(peer => i128(@line.capacity(peer.hours, now, midnight))),
  }
}

fn Device.find_work(edit self, now: Time, wanted: [Size], neighbors: [Neighbor]) {
  next = fetching.choose_fetch(wanted, @shelf, @peers, @wifi, now, @hours.time_left(now))
  if @fetch is none and next is not none and @purse.balance > 0 {
    @fetch = next
    @session.report_at = now
    @session.fetch_from = if neighbors.is_empty() { now } else { now + notice_time }
  }

  @review_allowance(if next is none { :idle } else { :busy }, neighbors)
}

fn Device.review_allowance(edit self, outlook: Outlook, neighbors: [Neighbor]) {
  claim every today: Int { follows_alone(old @purse, @purse, today) }

  committed = if @fetch is some(piece) { @shelf.bytes_missing(piece) } else { 0 }
  is_hungry = outlook == :busy or @purse.balance < committed
  if is_hungry != @session.is_hungry { @session.report_at = 0 }
  @session.is_hungry = is_hungry

  gift = gifts.choose_gift(@purse, committed, outlook, neighbors) else return
  @purse.give(gift.to, gift.bytes)
  @session.report_at = 0
}

fn Device.progress(self) -> Fetching? {
  piece = try @fetch
  Fetching { piece, bytes: @shelf.partial(piece).size }
}

fn Device.abandon_fetch(edit self) {
  claim every piece in 0..@shelf.slots.size { not (old @shelf).has(piece) or @shelf.has(piece) }

  if @fetch.take() is some(piece) and not @shelf.has(piece) { @shelf.discard(piece) }
  @session.report_at = 0
}

// Keeps what has arrived. A piece for another may take days, and is set aside each time that the
// device comes on, until it hears that the piece is still needed.
fn Device.set_fetch_aside(edit self) {
  @fetch = none
  @session.report_at = 0
}

fn Device.report(edit self, now: Time) -> List<Message> {
  @session.report_at = now + report_interval
  if edit @session.upload is some(upload) { upload.is_announced = true }
  report = Frozen.of(Report {
    sent_at: now,
    holds: @shelf.holdings,
    asking: @session.asking,
    also_asking: @session.also_asking,
    sending: @session.upload.map(upload => upload.sending()),
    fetching: @progress(),
    is_hungry: @session.is_hungry,
    statement: @purse.statement(),
  })

  @peers
    .filter(peer => peer.hours.is_awake(now))
    .map(peer => Message { from: @me, to: peer.number, body: :report(report) })
}

// Spends one second of the wifi, and returns the pieces that this finishes.
fn Device.send_pieces(edit self, now: Time) -> List<Message> {
  claim bytes_in(result) + @bytes_under_way() <= (old self).bytes_under_way() + @wifi
  claim every message in result { message.from == @me and message.body is :piece(_, _) }

  var messages = List<Message>(), capacity: Size = @wifi

  if @session.upload.take() is some(upload) {
    if not @should_go_on(upload, now) {
      @session.report_at = now
    } else if @send(now, upload, edit capacity) is some(message) {
      messages.push(message)
    }
  }

  if capacity == 0 or not @peers.any(peer => peer.report.asks(@me)) { return messages }
  for request in @choose_uploads(now) {
    invariant @session.upload is none
    invariant every message in messages { message.from == @me and message.body is :piece(_, _) }
    invariant bytes_in(messages) + capacity <= (old self).bytes_under_way() + @wifi

    @peer(request.from).served_at = now
    upload = Upload { to: request.from, piece: request.piece }
    if @send(now, upload, edit capacity) is some(message) { messages.push(message) }
    if capacity == 0 { break }
  }

  messages
}

// A copy that's of no use would keep others waiting.
fn Device.should_go_on(self, upload: Upload, now: Time) -> Bool {
  taker = @peer(upload.to)
  time_left = min(@hours.time_left(now), taker.hours.time_left(now))
  bytes_left = @shelf.slots[upload.piece].piece.size - upload.bytes_sent
  bytes_left.ceil_div(@wifi) <= time_left
    and @shelf.has(upload.piece)
    and not taker.report.holds[upload.piece]
    and not @leaves_to_another(upload, now)
}

// A device may turn to another holder before it hears that its copy has begun. Once the copy has
// been announced, the device counts on it. If two holders have announced it, the first in the plan
// goes on.
fn Device.leaves_to_another(self, upload: Upload, now: Time) -> Bool {
  rival =
    @peers.first_where(peer => peer.report.sending == upload.sending() and peer.is_present(now))
  if upload.is_announced { return rival is some(other) and other.number < @me }
  rival is not none or @peer(upload.to).report.asks_another_for(@me, upload.piece)
}

// Sends as much of the piece as it can. If that isn't all, it goes on in the next second.
fn Device.send(edit self, now: Time, upload: Upload, edit capacity: Size) -> Message? {
  slot = copy @shelf.slots[upload.piece]
  bytes_sent = min(upload.bytes_sent + capacity, slot.piece.size)
  capacity -= bytes_sent - upload.bytes_sent
  if bytes_sent < slot.piece.size {
    @session.upload = Upload { ..upload, bytes_sent }
    return none
  }

  @peer(upload.to).on_the_way[upload.piece] = now
  :checked(payload) = slot.contents else return none
  Message { from: @me, to: upload.to, body: :piece(upload.piece, payload) }
}

spec fn Device.is_only_holder(self, piece: Size, now: Time) -> Bool {
  @shelf.has(piece) and nobody_offers(piece, @peers, now)
}

// The requests to serve, in order.
fn Device.choose_uploads(self, now: Time) -> List<Request> {
  claim every request in result {
    any peer in @peers {
      peer.number == request.from and peer.asks_for(@me, request.piece, now)
    }
  }

  // If it's asked for a piece that only it has, it sends that, and before any other kind.
  claim every peer in @peers {
    every piece in 0..@shelf.slots.size {
      if peer.asks_for(@me, piece, now) and @is_only_holder(piece, now) {
        any request in result { request.from == peer.number and request.piece == piece }
      }
    }
  }

  claim every at, request in result {
    if nobody_offers(request.piece, @peers, now) {
      every earlier in result[..at] { nobody_offers(earlier.piece, @peers, now) }
    }
  }

  // If it sleeps soonest, it doesn't slip another kind in between two requests for those.
  claim if sleeps_soonest(@hours, @peers, now) {
    every peer in @peers {
      every piece in 0..@shelf.slots.size {
        if peer.asks_last_for(@me, piece, now) and @is_only_holder(piece, now) {
          every request in result { nobody_offers(request.piece, @peers, now) }
        }
      }
    }
  }

  var requests = @requests(now)
  if requests.is_empty() { return [] }
  neighbors = peer.neighbors(@peers, now)
  prove every piece: Size {
    sharing.is_rare(piece, neighbors) == nobody_offers(piece, @peers, now)
  }

  served = if @should_hold_back(now, neighbors) { [] } else { @askers_to_serve(now, requests) }
  requests.retain(request => served.has(request.from) or sharing.is_rare(request.piece, neighbors))
  sharing.in_order(requests, neighbors)
}

// Those who have a main request with it, or else the first who asks it to help. Any others took it
// to be free, and are about to move on.
fn Device.askers_to_serve(self, now: Time, requests: [Request]) -> List<Size> {
  main = @peers.filter_map(peer => {
    if peer.main_request(@me, now).is_empty() { none } else { peer.number }
  })

  if main.is_empty() { [requests[0].from] } else { main }
}

fn Device.should_hold_back(self, now: Time, neighbors: [Neighbor]) -> Bool {
  proved require are_neighbors(neighbors, @peers, now)
  claim if sleeps_soonest(@hours, @peers, now) {
    every peer in @peers {
      every piece in 0..@shelf.slots.size {
        if peer.asks_last_for(@me, piece, now) and @is_only_holder(piece, now) { result }
      }
    }
  }

  main_ends = @peers.filter_map(peer => peer.main_request(@me, now).last())
  other_ends = @peers.filter_map(peer => peer.request_for_help(@me, now).last())
  last_asked = (main_ends + other_ends).filter(piece => @shelf.has(piece))
  sharing.should_hold_back(last_asked, @hours.time_left(now), neighbors)
}

// All that it's asked for and has.
fn Device.requests(self, now: Time) -> List<Request> {
  claim every request in result {
    any peer in @peers {
      peer.number == request.from and peer.asks_for(@me, request.piece, now)
    }
  }

  claim every peer in @peers {
    every piece in 0..@shelf.slots.size {
      if peer.asks_for(@me, piece, now) and @shelf.has(piece) {
        any request in result { request.from == peer.number and request.piece == piece }
      }
    }
  }

  var requests = List<Request>()
  for peer in @peers {
    requests.append(@requests_from(peer, peer.main_request(@me, now), now))
    requests.append(@requests_from(peer, peer.request_for_help(@me, now), now))
  }

  requests
}

fn Device.requests_from(self, peer: Peer, pieces: [Size], now: Time) -> List<Request> {
  pieces.filter(piece => @shelf.has(piece) and not peer.on_the_way.has(piece)).map(piece => {
    receivers = @peers.count(other => other.is_receiving(piece, now))
    Request { from: peer.number, piece, receivers, served_at: peer.served_at }
  })
}

pub fn Device.wants_line(self, now: Time) -> Bool {
  @fetch is some(piece)
    and @hours.is_awake(now)
    and now >= max(@session.fetch_from, @session.began_at + listening_time)
    and @purse.day == now / day
    and @purse.balance > 0
    and not carrying.is_only_for_missing(piece, @shelf, @peers, now)
}

// Pays for as many of the bytes that the line can bring in this second as it can use.
pub fn Device.request(edit self, now: Time, capacity: Size) -> Range? {
  claim if not permits(@hours, now) { result is none and identical(self, old self) }

  claim follows_alone(old @purse, @purse, now / day)

  // It fetches not a byte that only missing devices need.
  claim if result is some(range) { not @is_only_for_missing(range.piece, now) }
  claim identical(@shelf, old @shelf)

  // It pays today for exactly the bytes that it asks for.
  claim spent_on(@purse, now / day) == spent_on(old @purse, now / day) + (result?.size else 0)

  if not @wants_line(now) { return none }
  piece = try @fetch
  size = min(min(capacity, @purse.balance), @shelf.bytes_missing(piece))
  if size == 0 { return none }
  @purse.spend(size)
  Range { piece, offset: @shelf.partial(piece).size, size }
}

pub fn Device.receive(edit self, now: Time, range: Range, payload: Payload) -> Outcome {
  claim if not permits(@hours, now) { result == :unwanted and identical(self, old self) }
  claim keeps_awaited_pieces(old @shelf, @shelf, @peers, now)

  if not @hours.is_awake(now) { return :unwanted }
  if carrying.needs_room(range.piece, @order, @shelf, @peers, now) { @make_room(now, range.piece) }
  outcome = @shelf.append(range.piece, payload)
  if outcome != :unfinished {
    @fetch = none
    @note_change()
  }

  outcome
}

// The device has heard nothing, stored nothing, and neither spent nor given any allowance.
pub spec fn does_nothing(before: Device, after: Device) -> Bool {
  after.peers == before.peers
    and after.purse == before.purse
    and only_loses_unfinished(before.shelf, after.shelf)
}

// A sudden shutdown. Checked pieces, the purse and the peers' reports are saved as they change, so
// they survive. Unfinished pieces don't.
pub fn Device.lose_power(edit self) {
  claim does_nothing(old self, self)

  @shelf.discard_unfinished()
  @fetch = none
  @session = Session(0)
}
