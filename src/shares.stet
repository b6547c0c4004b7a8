// How each day's allowance is split. Every device works it out from the plan, with no messages.
import ./amounts { ByteCount }
import ./plan { Plan }

// For each device, whether it gets a share. A bystander doesn't: it keeps no file, and is never on
// with a device that keeps one.
fn sharers(plan: Plan) -> List<Bool> {
  keeps_a_file = List.filled_by(plan.devices.size, at => not plan.files_kept_by(at).is_empty())
  List.filled_by(plan.devices.size, number => {
    keeps_a_file[number] or any other, listed in plan.devices {
      keeps_a_file[other] and listed.hours.time_together(plan.devices[number].hours) > 0
    }
  })
}

fn equal_part(allowance: ByteCount, is_sharer: [Bool]) -> ByteCount {
  if is_sharer.has(true) { allowance / is_sharer.count(shares => shares) } else { 0 }
}

// The first sharer also gets what doesn't divide evenly.
fn split(allowance: ByteCount, is_sharer: [Bool]) -> List<ByteCount> {
  claim result.size == is_sharer.size
  claim result.sum() == if is_sharer.has(true) { allowance } else { 0 }

  spec count = is_sharer.count(shares => shares)
  claim every number, share in result {
    share
      == if not is_sharer[number] {
        0
      } else if is_sharer[..number].has(true) {
        allowance / count
      } else {
        allowance / count + allowance % count
      }
  }

  part = equal_part(allowance, is_sharer)
  var parts = is_sharer.map(shares => if shares { part } else { ByteCount(0) })
  if is_sharer.find(true) is some(first) { parts[first] += allowance - parts.sum() }
  parts
}

// What each device starts the day with.
pub fn daily_shares(plan: Plan) -> List<ByteCount> {
  claim result.size == plan.devices.size and result.sum() <= plan.allowance

  split(plan.allowance, sharers(plan))
}

// What a device starts the day with if it isn't a bystander, leaving out any remainder.
pub fn usual_share(plan: Plan) -> ByteCount { equal_part(plan.allowance, sharers(plan)) }
