// How large each file's pieces are. Every device works it out from the plan.
import ./amounts { Speed }
import ./hours { minute }
import ./line { Line, dependable_speed_for_all }
import ./plan { FileSize, Plan }
import ./shares { smallest_share, weekly_shares }

const usual_piece = 50_000_000

// Every report lists the pieces that its sender has, so huge downloads get larger pieces.
const usual_most_pieces = 2_000

// Slow connections get smaller pieces, so that one can be fetched and passed on before a bedtime.
// So do small allowances: a piece that took days to pay for would be lost in any day's shutdown.
// A piece is a byte at least, even with no allowance and nothing to fetch.
fn piece_size_for(total_size: Int, internet: Speed, wifi: Speed, daily_share: Int) -> FileSize {
  quick_piece = min(min(usual_piece, daily_share), min(60 * internet, 10 * wifi))
  max(max(quick_piece, 1), total_size.ceil_div(usual_most_pieces))
}

// The largest piece that a device can count on getting between shutdowns. It's no smaller than it
// has to be, since each piece costs a few seconds of the line's time.
pub fn safe_piece_size(plan: Plan, device: Size) -> FileSize {
  best_share = weekly_shares(plan)[device].max() else panic("a week has days")
  speed = Line(plan).dependable_speed(plan.devices[device].hours)
  in_time = min(2 * minute * speed, 10 * minute * plan.wifi)
  max(min(max(best_share, smallest_share(plan)), in_time), 1)
}

// A file's pieces go by the total of all files, unless that's too large for a device that keeps it.
// A file that fits nowhere will never be fetched, so it's one piece.
pub fn piece_sizes(plan: Plan) -> List<FileSize> {
  left_out = plan.files_left_out()
  total_size =
    plan.files.sum(file => file.size) - left_out.keys().sum(file => plan.files[file].size)
  usual =
    piece_size_for(total_size, dependable_speed_for_all(plan), plan.wifi, smallest_share(plan))
  var sizes = List.filled_by(plan.files.size, file => {
    if left_out.has(file) { plan.files[file].size } else { usual }
  })

  kept = List.filled_by(plan.devices.size, device => plan.files_kept_by(device))
  keeper_count = kept.count(files => not files.is_empty())
  for device, files in kept {
    if files.is_empty() { continue }
    allowed = usual_most_pieces.ceil_div(keeper_count)
    for (file, size) in sizes_to_suit(plan, files, safe_piece_size(plan, device), allowed) {
      sizes[file] = min(sizes[file], size)
    }
  }

  sizes
}

// One device's smallest files get safe pieces, until that has taken the number that it's allowed.
// The rest go by the total of its own files, so no other device's come into it.
fn sizes_to_suit(
  plan: Plan,
  files: [Size],
  safe: FileSize,
  allowed: Int,
) -> List<(Size, FileSize)> {
  larger = max(safe, files.sum(file => plan.files[file].size).ceil_div(allowed))
  var sizes = List<(Size, FileSize)>(), used = 0
  for file in files.sorted_by(file => plan.files[file].size) {
    used += plan.files[file].size / safe
    sizes.push((file, if used <= allowed { safe } else { larger }))
  }

  sizes
}
