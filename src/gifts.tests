import ./message { Report }
import ./shares { WeekOfShares }

const hundreds: [WeekOfShares; 3] = [[100; 7]; 3]

fn neighbor(number: Size, time_left: Int, spent: Size, is_hungry: Bool) -> Neighbor {
  var purse = Purse(number, hundreds)
  purse.spend(spent)
  report = Report { sent_at: 0, holds: [], is_hungry, statement: purse.statement() }
  Neighbor { number, time_left, report: Frozen.of(report) }
}

test "an idle device gives all it can spare to one that has work" {
  neighbors = [neighbor(1, 60, 0, true), neighbor(2, 900, 0, false)]
  expect choose_gift(Purse(0, hundreds), 30, :idle, neighbors) == Gift { to: 1, bytes: 70 }
  expect choose_gift(Purse(0, hundreds), 130, :idle, neighbors) is none
  expect choose_gift(Purse(0, hundreds), 0, :idle, neighbors[1..]) is none
}

test "a device that's leaving gives to whoever stays up longest, even if nobody has work" {
  neighbors = [neighbor(1, 60, 0, false), neighbor(2, 900, 0, false)]
  expect choose_gift(Purse(0, hundreds), 0, :leaving, neighbors) == Gift { to: 2, bytes: 100 }
}

test "a busy device gives half to one that has run out, and only once" {
  var purse = Purse(0, hundreds)
  neighbors = [neighbor(1, 60, 100, true), neighbor(2, 900, 99, true)]
  expect choose_gift(purse, 0, :busy, neighbors) == Gift { to: 1, bytes: 50 }
  purse.give(1, 50)
  expect choose_gift(purse, 0, :busy, neighbors) is none
}

// The device has 100 bytes, and needs 10 of them for its piece. It's back in 600 seconds.
fn gift_at_bedtime(time_left: Int, wanted: Int, capacity: Int, others_capacity: Int) -> Size? {
  later = Later { back_in: 600, wanted, capacity, others_capacity }
  choose_gift(Purse(0, hundreds), 10, :pausing(later), [neighbor(1, time_left, 0, true)])?.bytes
}

test gift_at_bedtime {
  600, 20, 30, 101 => 70
  600, 40, 30, 101 => 60
  600, 0, 30, 101  => 90
  600, 95, 95, 101 => none
  600, 20, 30, 100 => 60
  601, 95, 95, 100 => 90
}
