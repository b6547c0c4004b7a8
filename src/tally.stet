// What an onlooker sees of a run. No device can read it.
import ./catalog { Catalog }
import ./device { Range }
import ./hours { Time }
import ./plan { Plan }

pub type Progress = ready(Time) | waiting(checked_bytes: Int) | no_room

// One child's copy of one file.
pub data Delivery { device: Size, file: Size, progress: Progress }

pub data Traffic { fetched: Int = 0, received: Int = 0, shared: Int = 0 }

pub data Tally {
  deliveries: List<Delivery>,
  traffic: List<Traffic>,
  // Bytes that came down the line when they had come down it before.
  fetched_twice: Int = 0,
  // For each piece, how far anyone has fetched. Each device starts a piece from its first byte.
  farthest: List<Int>,
}

pub fn Tally.new(plan: Plan, catalog: Catalog) -> Tally {
  var deliveries = List<Delivery>()
  for device in 0..plan.devices.size {
    kept = plan.files_kept_by(device)
    for file, listed in plan.files {
      if not listed.wanted_by.has(device) { continue }
      progress: Progress = if kept.has(file) { :waiting(0) } else { :no_room }
      deliveries.push(Delivery { device, file, progress })
    }
  }

  traffic = List.filled(plan.devices.size, Traffic {})
  Tally { deliveries, traffic, farthest: List.filled(catalog.pieces.size, 0) }
}

pub fn Tally.count_fetch(edit self, device: Size, range: Range) {
  end = range.offset + range.size
  @traffic[device].fetched += range.size
  @fetched_twice += max(min(end, @farthest[range.piece]) - range.offset, 0)
  @farthest[range.piece] = max(end, @farthest[range.piece])
}

pub fn Tally.count_copy(edit self, from: Size, to: Size, bytes: Size) {
  @traffic[from].shared += bytes
  @traffic[to].received += bytes
}

pub fn Tally.is_waiting(self) -> Bool {
  @deliveries.any(delivery => delivery.progress is :waiting(_))
}
