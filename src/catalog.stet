// The list of pieces that the files are cut into. Every device has it, with each piece's checksum.
import ./amounts { Speed }
import ./payload { Payload }
import ./plan { FileSize }

pub data Piece { file: Size, start: Size, size: FileSize, checksum: u64 }

pub spec fn Piece.covers(self, file: Int, byte: Int) -> Bool {
  @file == file and @start <= byte < @start + @size
}

pub fn Piece.matches(self, payload: Payload) -> Bool {
  payload.size == @size and payload.checksum == @checksum
}

// Pieces are known by their positions in this list.
pub type Catalog { pub readonly file_sizes: List<FileSize>, pub readonly pieces: List<Piece> }
  // No byte is left out.
  claim every file, size in @file_sizes {
    every byte in 0..size { is_covered(@pieces, file, byte) }
  }

pub spec fn is_covered(pieces: [Piece], file: Int, byte: Int) -> Bool {
  any piece in pieces { piece.covers(file, byte) }
}

const usual_piece = 50_000_000

// Every report lists the pieces that its sender has, so huge downloads get larger pieces.
const usual_most_pieces = 2_000

// Slow connections get smaller pieces, so that one can be fetched and passed on before a bedtime.
// So do small allowances: a piece that took days to pay for would be lost in any day's shutdown.
// A piece is a byte at least, even with no allowance and nothing to fetch.
pub fn piece_size_for(total_size: Int, internet: Speed, wifi: Speed, daily_share: Int) -> FileSize {
  quick_piece = min(min(usual_piece, daily_share), min(60 * internet, 10 * wifi))
  max(max(quick_piece, 1), total_size.ceil_div(usual_most_pieces))
}

// The files in `uncut` will never be fetched, so each is listed as one piece.
pub fn Catalog.new(
  file_sizes: [FileSize],
  piece_size: FileSize,
  uncut: Set<Size> = Set(),
) -> Catalog {
  claim result.file_sizes == file_sizes

  var pieces = List<Piece>()
  for file, file_size in file_sizes {
    pieces.append(cut(file, file_size, if uncut.has(file) { file_size } else { piece_size }))
  }

  Catalog { file_sizes: copy file_sizes, pieces }
}

fn cut(file: Size, file_size: FileSize, piece_size: FileSize) -> List<Piece> {
  claim every byte in 0..file_size { is_covered(result, file, byte) }

  var pieces = List<Piece>(), start = 0
  while start < file_size {
    size = min(piece_size, file_size - start)
    pieces.push(Piece { file, start, size, checksum: payload.original(file, start, size).checksum })
    start += size
  }

  pieces
}

test "each file is cut separately, and its last piece may be short" {
  expect Catalog([25, 10], 10).pieces.map(piece => (piece.file, piece.start, Int(piece.size)))
    == [(0, 0, 10), (0, 10, 10), (0, 20, 5), (1, 0, 10)]
}

test piece_size_for {
  1, 1_000_000, 10_000_000, 99_000_000                 => 50_000_000
  1, 1_000, 10_000_000, 99_000_000                     => 60_000
  1, 1_000_000, 1_000, 99_000_000                      => 10_000
  1, 1_000_000, 10_000_000, 7_000                      => 7_000
  1, 1_000_000, 10_000_000, 0                          => 1
  1_000_000_000_000, 1_000_000, 10_000_000, 99_000_000 => 500_000_000
}
