// How large each file's pieces are. Every device works it out from the plan.
//
// A piece is as large as the time and the allowance permit, or larger if there would be too many.
// That gives the house one size, and then a device's own files are cut smaller if it needs that.
import ./amounts { ByteCount, Speed }
import ./hours { minute }
import ./line { Line, dependable_speed_for_all }
import ./plan { FileSize, Plan }
import ./shares { smallest_share, weekly_shares }

const usual_piece = 50_000_000

// Every report lists the pieces that its sender has, so huge downloads get larger pieces.
const usual_most_pieces = 2_000

// The most seconds that a piece should take to fetch, and to copy.
table Pace | to_fetch: Int | to_copy: Int {
  // It can be fetched and passed on before a bedtime.
  quick    | minute        | 10
  // It can be got between shutdowns. It's no smaller than that calls for, since each piece costs a
  // few seconds of the line's time.
  safe     | 2 * minute    | 10 * minute
}

// A piece that took days to pay for would be lost in any day's shutdown, so the allowance limits it
// too. It's a byte at least, even with no allowance.
fn Pace.largest_piece(self, internet: Speed, wifi: Speed, daily_share: ByteCount) -> FileSize {
  in_time = min(@to_fetch * internet, @to_copy * wifi)
  max(min(in_time, daily_share), 1)
}

fn enlarged_if_too_many(size: FileSize, total_size: Int, most_pieces: Int) -> FileSize {
  max(size, total_size.ceil_div(most_pieces))
}

fn house_piece_size(total_size: Int, internet: Speed, wifi: Speed, share: ByteCount) -> FileSize {
  quick = min(Pace.quick.largest_piece(internet, wifi, share), usual_piece)
  enlarged_if_too_many(quick, total_size, usual_most_pieces)
}

// The largest piece that a device can count on getting between shutdowns.
pub fn safe_piece_size(plan: Plan, device: Size) -> FileSize {
  best_share = weekly_shares(plan)[device].max() else panic("a week has days")
  internet = Line(plan).dependable_speed(plan.devices[device].hours)
  Pace.safe.largest_piece(internet, plan.wifi, max(best_share, smallest_share(plan)))
}

// A file has the house's size, unless that's too large for a device that keeps it. A file that fits
// nowhere will never be fetched, so it's one piece.
pub fn piece_sizes(plan: Plan) -> List<FileSize> {
  left_out = plan.files_left_out()
  total_size =
    plan.files.sum(file => file.size) - left_out.keys().sum(file => plan.files[file].size)
  house_size =
    house_piece_size(total_size, dependable_speed_for_all(plan), plan.wifi, smallest_share(plan))
  var sizes = List.filled_by(plan.files.size, file => {
    if left_out.has(file) { plan.files[file].size } else { house_size }
  })

  kept = List.filled_by(plan.devices.size, device => plan.files_kept_by(device))
  keeper_count = kept.count(files => not files.is_empty())
  for device, files in kept {
    if files.is_empty() { continue }
    allowed = usual_most_pieces.ceil_div(keeper_count)
    for (file, size) in sizes_to_suit(plan, files, safe_piece_size(plan, device), allowed) {
      sizes[file] = min(sizes[file], size)
    }
  }

  sizes
}

// One device's smallest files get safe pieces, until that has taken the number that it's allowed.
// The rest go by the total of its own files, so no other device's come into it.
fn sizes_to_suit(
  plan: Plan,
  files: [Size],
  safe: FileSize,
  allowed: Int,
) -> List<(Size, FileSize)> {
  larger = enlarged_if_too_many(safe, files.sum(file => plan.files[file].size), allowed)
  var sizes = List<(Size, FileSize)>(), used = 0
  for file in files.sorted_by(file => plan.files[file].size) {
    used += plan.files[file].size / safe
    sizes.push((file, if used <= allowed { safe } else { larger }))
  }

  sizes
}
