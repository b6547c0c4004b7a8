// Which piece a device is getting from outside, and when it drops one or starts another.
part of device

// A device announces a piece this long before it fetches it, in case another chose it too.
const notice_time = 2

// Drops its piece if a neighbor has beaten it to that, or sets it aside if it's no longer wanted.
// Returns all that it has reason to fetch.
fn Device.review_fetch(edit self, now: Time, neighbors: [Neighbor]) -> List<Size> {
  wanted = carrying.to_fetch(@order, @shelf, @peers, @session.began_at, now)
  if @progress() is some(mine) {
    is_beaten = neighbors.any(
      neighbor => fetching.gives_way(@me, mine, neighbor) and @peer(neighbor.number).is_in_reach
    )
    if is_beaten { @abandon_fetch() } else if not wanted.has(mine.piece) { @set_fetch_aside() }
  }

  wanted
}

fn Device.progress(self) -> Fetching? {
  piece = try @fetch
  Fetching { piece, bytes: @shelf.partial(piece).size }
}

fn Device.abandon_fetch(edit self) {
  claim every piece in 0..@shelf.slots.size { not (old @shelf).has(piece) or @shelf.has(piece) }

  if @fetch.take() is some(piece) and not @shelf.has(piece) { @shelf.discard(piece) }
  @session.report_at = 0
}

// Keeps what has arrived. A piece for another may take days, and is set aside each time that the
// device comes on, until it hears that the piece is still needed.
fn Device.set_fetch_aside(edit self) {
  @fetch = none
  @session.report_at = 0
}

// Starts on the next piece if it can, and says whether there was one.
fn Device.find_work(
  edit self,
  now: Time,
  take wanted: List<Size>,
  neighbors: [Neighbor],
) -> Outlook {
  if @fetch is some(piece) and wanted.find(piece) is some(at) { _ = wanted.remove(at) }
  next = fetching.choose_fetch(wanted, @shelf, @peers, @wifi, now, @hours.time_left(now))
  if @fetch is none and next is not none and @purse.balance > 0 {
    @fetch = next
    @session.report_at = now
    @session.fetch_from = if neighbors.is_empty() { now } else { now + notice_time }
  }

  if next is none { :idle } else { :busy }
}

pub fn Device.wants_line(self, now: Time) -> Bool {
  @fetch is some(piece)
    and @hours.is_awake(now)
    and now >= max(@session.fetch_from, @session.began_at + listening_time)
    and @purse.day == now / day
    and @purse.balance > 0
    and not carrying.is_only_for_missing(piece, @shelf, @peers, now)
}
