// The rules that one device follows. It knows the plan and the time, and nothing of the simulation.
//
// This file has its state. What it does in each second is in device/steps.stet, and each of the
// other parts has one of its jobs.
part device/steps, device/asking, device/sending, device/fetching, device/storing, device/allowance

import ./amounts { Speed }
import ./audit { follows, follows_alone, is_honest, is_issued, received_on, spent_on }
import ./carrying { keeps_awaited_pieces }
import ./catalog { Catalog }
import ./cutting { safe_piece_size }
import ./fetching
import ./gifts { Later, Outlook }
import ./hours { Hours, Time, day, minute, permits }
import ./line { Line }
import ./message { Fetching, Message, Report, Sending }
import ./payload { Payload }
import ./peer {
  Neighbor, Peer, are_neighbors, have_same_copies, report_interval, silence_until_missing,
}
import ./plan { Plan }
import ./purse { Purse, Statement }
import ./requests { Request, RequestKind, Requests }
import ./shares { weekly_shares }
import ./sharing { AskedPiece, Offer, nobody_offers, only_soonest_offers, sleeps_soonest }
import ./shelf { Outcome, Shelf, keeps_own_pieces, only_loses_unfinished }
import ./sources { Asker, is_unasked }

// A device that has just come on listens for this long, before it uses the outside line.
const listening_time = 2 * report_interval

// What a device keeps only while it's on.
data Session {
  began_at: Time,
  last_active: Time,
  fetch_from: Time = 0,
  review_at: Time = 0,
  report_at: Time = 0,
  is_hungry: Bool = false,
  // Since it last chose whom to ask, a neighbor may have become busy or free.
  are_requests_stale: Bool = false,
  requests: Requests = Requests {},
  upload: Upload? = none,
}

fn Session.new(now: Time) -> Session { Session { began_at: now, last_active: now } }

pub type Device {
  pub readonly me: Size,
  pub readonly hours: Hours,
  pub readonly shelf: Shelf,
  pub readonly purse: Purse,
  line: Line,
  wifi: Speed,
  // Every piece, in the order that this device prefers to get them.
  order: List<Size>,
  peers: List<Peer>,
  // The piece that it's getting from outside. An unfinished one is kept overnight.
  fetch: Size? = none,
  session: Session = Session.new(0),
}
  claim @purse.me == @me
  claim every piece in 0..@shelf.slots.size { @order.has(piece) }
  claim every second in @session.began_at + 1..=@session.last_active { permits(@hours, second) }
  claim every method except [peer] { keeps_settings(old self, self) }
  claim every method except [peer] { keeps_own_pieces(old @shelf, @shelf) }
  claim every method except [peer, hear] { hears_nothing(old @peers, @peers) }

// What it knows of each peer's needs, and of how long it's been silent, is the same.
spec fn hears_nothing(before: [Peer], after: [Peer]) -> Bool {
  after.size == before.size and every at, peer in after {
    peer.silent_since == before[at].silent_since
      and peer.report == before[at].report
      and peer.can_use == before[at].can_use
      and peer.missing_after == before[at].missing_after
  }
}

// Its hours, free space and wifi, the files' sizes and the others' hours are all the parent's.
pub spec fn Device.obeys(self, plan: Plan) -> Bool {
  plan.devices.get(@me) is some(listed)
    and @hours == listed.hours
    and @shelf.free == listed.free
    and @wifi == plan.wifi
    and @shelf.catalog.file_sizes == plan.files.map(file => file.size)
    and every peer in @peers {
      plan.devices.get(peer.number)?.hours == peer.hours
        and peer.missing_after == silence_until_missing(@hours, peer.hours)
    }
}

pub spec fn keeps_settings(before: Device, after: Device) -> Bool {
  after.me == before.me
    and after.hours == before.hours
    and after.shelf.free == before.shelf.free
    and after.wifi == before.wifi
    and after.shelf.catalog == before.shelf.catalog
    and after.peers.size == before.peers.size
    and every at, peer in after.peers {
      peer.number == before.peers[at].number
        and peer.hours == before.peers[at].hours
        and peer.missing_after == before.peers[at].missing_after
    }
}

pub fn Device.new(plan: Plan, catalog: Catalog, me: Size) -> Device {
  proved require catalog.file_sizes == plan.files.map(file => file.size)
  claim result.obeys(plan)
  claim is_issued(result.purse, me, weekly_shares(plan))
  claim result.purse.day == 0 and result.purse.spent == 0
  claim every total in result.purse.received { total == 0 }

  left_out = plan.files_left_out()
  in_use = catalog.pieces.filter(piece => not left_out.has(piece.file))
  largest_piece = in_use.map(piece => Int(piece.size)).max() else 0
  time_to_copy = listening_time + largest_piece.ceil_div(plan.wifi)
  var peers = List<Peer>()
  for number, other in plan.devices {
    if number == me { continue }
    is_in_reach = other.hours.time_together(plan.devices[me].hours) >= time_to_copy
    files = if is_in_reach { plan.files_kept_by(number) } else { [] }
    can_use = catalog.pieces.map(piece => files.has(piece.file))
    silence = silence_until_missing(plan.devices[me].hours, other.hours)
    peers.push(Peer(number, other.hours, is_in_reach, silence, can_use))
  }

  own_files = plan.files_kept_by(me)
  safe_size = safe_piece_size(plan, me)
  Device {
    me,
    hours: plan.devices[me].hours,
    shelf: Shelf(catalog, own_files, plan.devices[me].free),
    purse: Purse(me, weekly_shares(plan)),
    line: Line(plan),
    wifi: plan.wifi,
    order: fetching.preferred_order(catalog, me, plan.devices.size, Set.of(own_files), safe_size),
    peers,
  }
}

fn Device.peer(self, number: Size) -> edit Peer {
  @peers.first_where(peer => peer.number == number) else panic("only peers send messages")
}

// Makes the device review its decisions and tell the others, when it next acts.
fn Device.note_change(edit self) {
  @session.review_at = 0
  @session.report_at = 0
}

// The device has heard nothing, stored nothing, and neither spent nor given any allowance.
pub spec fn does_nothing(before: Device, after: Device) -> Bool {
  after.peers == before.peers
    and after.purse == before.purse
    and only_loses_unfinished(before.shelf, after.shelf)
}

// A sudden shutdown. Checked pieces, the purse and the peers' reports are saved as they change, so
// they survive. Unfinished pieces don't.
pub fn Device.lose_power(edit self) {
  claim does_nothing(old self, self)

  @shelf.discard_unfinished()
  @fetch = none
  @session = Session(0)
}
