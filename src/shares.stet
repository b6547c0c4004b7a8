// How each day's allowance is split. Every device works it out from the plan, with no messages.
import ./amounts { ByteCount }
import ./hours { day }
import ./plan { Plan }

// What a device starts the day with, for each of the run's first seven days. After that, it
// repeats.
pub type WeekOfShares = [ByteCount; 7]

pub spec fn share_on(week: WeekOfShares, today: Int) -> Int { week[today.floor_mod(7)] }

// For each device, whether it takes part. A bystander doesn't: it keeps no file, and is never on
// with a device that keeps one.
pub fn members(plan: Plan) -> List<Bool> {
  keeps_a_file = List.filled_by(plan.devices.size, at => not plan.files_kept_by(at).is_empty())
  List.filled_by(plan.devices.size, number => {
    keeps_a_file[number] or any other, listed in plan.devices {
      keeps_a_file[other] and listed.hours.time_together(plan.devices[number].hours) > 0
    }
  })
}

// For each device, whether it gets a share of this day's allowance.
fn sharers(plan: Plan, is_member: [Bool], days_gone: Size) -> List<Bool> {
  List.filled_by(plan.devices.size, number => {
    is_member[number] and plan.devices[number].hours.is_awake_on(days_gone)
  })
}

// The stream can't be held back, so all that it takes in a day is set aside before the split.
fn left_for_devices(plan: Plan, days_gone: Size) -> ByteCount {
  claim result == max(plan.allowance - plan.streamed_on(days_gone, day), 0)

  stream = plan.stream else return plan.allowance
  max(plan.allowance - stream.speed * stream.hours.time_awake_on(days_gone), 0)
}

fn equal_part(allowance: ByteCount, is_sharer: [Bool]) -> ByteCount {
  if is_sharer.has(true) { allowance / is_sharer.count(shares => shares) } else { 0 }
}

// The first sharer also gets what doesn't divide evenly.
fn split(allowance: ByteCount, is_sharer: [Bool]) -> List<ByteCount> {
  claim result.size == is_sharer.size
  claim result.sum() == if is_sharer.has(true) { allowance } else { 0 }

  spec count = is_sharer.count(shares => shares)
  claim every number, share in result {
    share
      == if not is_sharer[number] {
        0
      } else if is_sharer[..number].has(true) {
        allowance / count
      } else {
        allowance / count + allowance % count
      }
  }

  part = equal_part(allowance, is_sharer)
  var parts = is_sharer.map(shares => if shares { part } else { ByteCount(0) })
  if is_sharer.find(true) is some(first) { parts[first] += allowance - parts.sum() }
  parts
}

// What the stream leaves of a day's allowance.
pub spec fn unstreamed(plan: Plan, today: Int) -> Int {
  max(plan.allowance - plan.streamed_on(today.floor_mod(7), day), 0)
}

// Each device's shares.
pub fn weekly_shares(plan: Plan) -> List<WeekOfShares> {
  claim result.size == plan.devices.size
  claim every today: Int {
    result.sum(week => share_on(week, today)) <= unstreamed(plan, today)
  }

  is_member = members(plan)
  splits = List.filled_by(7, today => {
    split(left_for_devices(plan, today), sharers(plan, is_member, today))
  })

  weeks = List.filled_by(plan.devices.size, number => {
    var shares: WeekOfShares = [0; 7]
    for today in 0..7 { shares[today] = splits[today][number] }
    shares
  })

  prove every today: Int {
    weeks.sum(week => share_on(week, today)) <= unstreamed(plan, today)
  } by {
    same_total(weeks, today, splits[today.floor_mod(7)])
  }

  weeks
}

proof fn same_total(weeks: [WeekOfShares], today: Int, parts: [ByteCount]) {
  require weeks.size == parts.size
    and every at, week in weeks { share_on(week, today) == parts[at] }
  claim weeks.sum(week => share_on(week, today)) == parts.sum()

  if weeks.size > 0 {
    same_total(weeks[..weeks.size - 1], today, parts[..parts.size - 1])
  }
}

// The week's smallest equal part, leaving out any remainder. A day with no parts doesn't count.
pub fn smallest_share(plan: Plan) -> ByteCount {
  is_member = members(plan)
  var parts = List<ByteCount>()
  for today in 0..7 {
    (left, is_sharer) = (left_for_devices(plan, today), sharers(plan, is_member, today))
    if left > 0 and is_sharer.has(true) { parts.push(equal_part(left, is_sharer)) }
  }

  parts.min() else 0
}
