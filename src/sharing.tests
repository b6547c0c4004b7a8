import ./message { Report }
import ./requests { Request, Requests }
import ./sources { Asker }

fn neighbor(number: Size, time_left: Int, pieces: [Size]) -> Neighbor {
  report = Report { sent_at: 0, holds: List.filled_by(4, piece => pieces.has(piece)) }
  Neighbor { number, time_left, report: Frozen.of(report) }
}

// What a device with no pieces asks for, when nobody else is asking.
fn uncontested_request(wanted: [Size], neighbors: [Neighbor]) -> Request? {
  offers = rank_offers(wanted, neighbors)
  piece = (try offers.first()).piece
  holders = neighbors.filter(holder => holder.has(piece))
  asker = Asker { me: 0, holds: [false; 4], requests: Requests {} }
  source = try asker.choose_source(piece, holders, neighbors)
  Request {
    pieces: best_offers_from(source, offers).map(offer => offer.piece),
    source: source.number,
  }
}

test "pieces are asked for in the order that they'll go out of reach" {
  neighbors = [neighbor(1, 900, [0]), neighbor(2, 60, [0, 1, 2]), neighbor(3, 300, [1])]
  expect uncontested_request([0, 1, 2, 3], neighbors) == Request { pieces: [2], source: 2 }
  expect uncontested_request([0, 1, 3], neighbors) == Request { pieces: [1], source: 3 }
  expect uncontested_request([0, 3], neighbors) == Request { pieces: [0], source: 1 }
  expect uncontested_request([3], neighbors) is none
  expect uncontested_request([0], []) is none
}

test "when two go to sleep together, a piece that only one has comes first" {
  neighbors = [neighbor(1, 60, [0, 1, 2]), neighbor(2, 60, [0])]
  expect uncontested_request([0, 2, 1], neighbors) == Request { pieces: [2, 1, 0], source: 1 }
}

test "a request stops where another neighbor has something more urgent" {
  neighbors = [neighbor(1, 60, [0, 1, 2]), neighbor(2, 60, [0, 3])]
  expect uncontested_request([0, 1, 3, 2], neighbors) == Request { pieces: [1, 2], source: 1 }
}

test "a device first sends what nobody else can, and otherwise takes turns" {
  neighbors = [neighbor(1, 60, []), neighbor(2, 60, []), neighbor(3, 900, [0])]
  common = AskedPiece { from: 1, piece: 0, receivers: 0, served_at: 1 }
  on_its_way = AskedPiece { from: 1, piece: 3, receivers: 1, served_at: 1 }
  rare = AskedPiece { from: 2, piece: 1, receivers: 0, served_at: 9 }
  patient = AskedPiece { from: 3, piece: 2, receivers: 0, served_at: 5 }
  expect in_order([common, on_its_way, rare, patient], neighbors)
    == [patient, rare, on_its_way, common]
}
