// What an onlooker sees of a run. No device can read it.
import ./catalog { Catalog }
import ./device { Device, Range }
import ./hours { Time }
import ./plan { Plan }
import ./shelf { Outcome }

pub type Progress = ready(Time) | waiting(checked_bytes: Int) | no_room

// One child's copy of one file.
pub data Delivery { device: Size, file: Size, progress: Progress }

pub data Traffic { fetched: Int = 0, received: Int = 0, shared: Int = 0 }

pub data Tally {
  deliveries: List<Delivery>,
  traffic: List<Traffic>,
  streamed: Int = 0,
  // Bytes that came down the line when they had come down it before.
  fetched_twice: Int = 0,
  damaged_pieces: Int = 0,
  shutdowns: Int = 0,
  // For each piece, how far anyone has fetched. Each device starts a piece from its first byte.
  farthest: List<Int>,
}

pub fn Tally.new(plan: Plan, catalog: Catalog) -> Tally {
  claim every delivery in result.deliveries { delivery.progress is not :ready(_) }

  var deliveries = List<Delivery>()
  for device in 0..plan.devices.size {
    kept = plan.files_kept_by(device)
    for file, listed in plan.files {
      if not listed.wanted_by.has(device) { continue }
      progress: Progress = if kept.has(file) { :waiting(0) } else { :no_room }
      deliveries.push(Delivery { device, file, progress })
    }
  }

  traffic = List.filled(plan.devices.size, Traffic {})
  Tally { deliveries, traffic, farthest: List.filled(catalog.pieces.size, 0) }
}

pub fn Tally.count_fetch(edit self, device: Size, range: Range) {
  end = range.offset + range.size
  @traffic[device].fetched += range.size
  @fetched_twice += max(min(end, @farthest[range.piece]) - range.offset, 0)
  @farthest[range.piece] = max(end, @farthest[range.piece])
}

pub fn Tally.count_copy(edit self, from: Size, to: Size, bytes: Size) {
  @traffic[from].shared += bytes
  @traffic[to].received += bytes
}

// Notes what became of a piece that reached the device.
pub fn Tally.count_outcome(edit self, outcome: Outcome, device: Device, piece: Size, now: Time) {
  claim every delivery in @deliveries {
    if delivery.progress is :ready(_) and not (old @deliveries).has(delivery) {
      delivery.device == device.me and device.shelf.keeps_whole(delivery.file)
    }
  }

  if outcome == :damaged { @damaged_pieces += 1 }
  if outcome != :stored or not device.shelf.is_own(piece) { return }
  file = device.shelf.slots[piece].piece.file
  at = @deliveries.find_where(delivery => delivery.device == device.me and delivery.file == file)
  edit delivery = @deliveries[at else panic("a device only owns files that are listed for it")]
  delivery.progress = if device.shelf.is_ready(file) {
    :ready(now)
  } else {
    :waiting(device.shelf.checked_bytes(file))
  }
}

pub fn Tally.is_waiting(self) -> Bool {
  @deliveries.any(delivery => delivery.progress is :waiting(_))
}
