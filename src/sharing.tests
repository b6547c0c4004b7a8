import ./message { Report }

fn neighbor(number: Size, time_left: Int, pieces: [Size]) -> Neighbor {
  report = Report { sent_at: 0, holds: List.filled_by(4, piece => pieces.has(piece)) }
  Neighbor { number, time_left, report: Frozen.of(report) }
}

test "pieces are asked for in the order that they'll go out of reach" {
  neighbors = [neighbor(1, 900, [0]), neighbor(2, 60, [0, 1, 2]), neighbor(3, 300, [1])]
  expect choose_ask([0, 1, 2, 3], neighbors) == Ask { piece: 2, source: 2 }
  expect choose_ask([0, 1, 3], neighbors) == Ask { piece: 1, source: 3 }
  expect choose_ask([0, 3], neighbors) == Ask { piece: 0, source: 1 }
  expect choose_ask([3], neighbors) is none
  expect choose_ask([0], []) is none
}

test "when two go to sleep together, a piece that only one has comes first" {
  neighbors = [neighbor(1, 60, [0, 1, 2]), neighbor(2, 60, [0])]
  expect choose_ask([0, 2, 1], neighbors) == Ask { piece: 2, source: 1 }
}

test "a device first sends what nobody else can, and otherwise takes turns" {
  neighbors = [neighbor(1, 60, []), neighbor(2, 60, []), neighbor(3, 900, [0])]
  common = Request { from: 1, piece: 0, served_at: 1 }
  rare = Request { from: 2, piece: 1, served_at: 9 }
  patient = Request { from: 3, piece: 2, served_at: 5 }
  expect choose_request([common, rare], neighbors) == rare
  expect choose_request([common, rare, patient], neighbors) == patient
}
