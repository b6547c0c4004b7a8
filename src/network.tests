import ./payload { original }

fn piece(number: Size) -> Message {
  Message { from: 0, to: 1, body: :piece(number, original(0, 0, 9)) }
}

// Sends a thousand pieces at once, and returns what arrives in each of the next ten seconds.
fn arrivals_with(faults: Faults) -> List<List<Message>> {
  var network = Network(faults, random.new(1))
  for number in 0..1000 { network.send(0, piece(number)) }
  List.filled_by(10, now => network.arrivals(now).map(packet => packet.message))
}

test "without faults, everything arrives a second later, in order" {
  seconds = arrivals_with(Faults {})
  expect seconds[1] == List.filled_by(1000, number => piece(number))
  expect seconds.sum(arrived => arrived.size) == 1000
}

test "messages are dropped and repeated about as often as asked" {
  expect 650 < arrivals_with(Faults { drop: 30 })[1].size < 750
  expect arrivals_with(Faults { drop: 100 })[1].is_empty()
  expect arrivals_with(Faults { repeat: 100 })[1].size == 2000
}

test "a damaged piece differs from the one that was sent" {
  arrived = arrivals_with(Faults { damage: 100 })[1]
  expect arrived.size == 1000 and every number, message in arrived { message != piece(number) }
}

test "delays reorder messages, and lose none" {
  counts = arrivals_with(Faults { delay: 3 }).map(arrived => arrived.size)
  expect counts[1..5].all(count => count > 0) and counts[1..5].sum() == 1000
}
