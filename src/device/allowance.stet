// A device collects allowance, and passes it on when another has more use for it, or at bedtime.
part of device

// If another will stay up later, a device spends its last minutes handing over what it has.
const handover_time = 5 * minute

fn Device.collect_allowance(edit self, from: Size, statement: Statement) {
  balance = @purse.balance
  @purse.collect(from, statement)
  if @purse.balance != balance { @note_change() }
}

fn Device.review_allowance(edit self, outlook: Outlook, neighbors: [Neighbor]) {
  claim every today: Int { follows_alone(old @purse, @purse, today) }

  committed = if @fetch is some(piece) { @shelf.bytes_missing(piece) } else { 0 }
  is_hungry = outlook == :busy or @purse.balance < committed
  if is_hungry != @session.is_hungry { @session.report_at = 0 }
  @session.is_hungry = is_hungry

  gift = gifts.choose_gift(@purse, committed, outlook, neighbors) else return
  @purse.give(gift.to, gift.bytes)
  @session.report_at = 0
}

// A short stay keeps its first half for fetching, or the device might never get to fetch.
fn Device.is_handing_over(self, now: Time, neighbors: [Neighbor]) -> Bool {
  time_left = @hours.time_left(now)
  time_left <= min(handover_time, now - @session.began_at)
    and neighbors.any(neighbor => neighbor.time_left > time_left)
}

// Starts no new piece, so that what the device has can be copied before it sleeps.
fn Device.hand_over(edit self, now: Time, neighbors: [Neighbor]) {
  time_left = @hours.time_left(now)
  wakes_at = now + time_left + @hours.time_to_wake(now + time_left)
  outlook: Outlook = if wakes_at / day == now / day {
    :pausing(@look_ahead(now, wakes_at))
  } else {
    :leaving
  }

  @review_allowance(outlook, neighbors.filter(neighbor => neighbor.time_left > time_left))
}

fn Device.look_ahead(self, now: Time, back_at: Time) -> Later {
  midnight = (now / day + 1) * day
  company = @peers.filter(peer => peer.hours.time_shared(@hours, back_at, midnight) > 0)
  absent = @peers.filter(peer => peer.hours.time_shared(@hours, back_at, midnight) == 0)
  pieces = carrying.to_fetch_later(@order, @shelf, company, absent, now)
  wanted = pieces.filter(piece => piece != @fetch)
  time_left = @hours.time_left(back_at)
  Later {
    back_in: back_at - now,
    wanted: fetching.bytes_to_fetch(wanted, @shelf, @peers, @wifi, back_at, time_left),
    capacity: @line.capacity(@hours, back_at, midnight),
    others_capacity: @peers.sum(peer => i128(@line.capacity(peer.hours, now, midnight))),
  }
}
