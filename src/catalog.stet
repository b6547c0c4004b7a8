// The list of pieces that the files are cut into. Every device has it, with each piece's checksum.
import ./payload { Payload }
import ./plan { FileSize }

pub data Piece { file: Size, start: Size, size: FileSize, checksum: u64 }

pub spec fn Piece.covers(self, file: Int, byte: Int) -> Bool {
  @file == file and @start <= byte < @start + @size
}

pub fn Piece.matches(self, payload: Payload) -> Bool {
  payload.size == @size and payload.checksum == @checksum
}

// Pieces are known by their positions in this list.
pub type Catalog { pub readonly file_sizes: List<FileSize>, pub readonly pieces: List<Piece> }
  // No byte is left out.
  claim every file, size in @file_sizes {
    every byte in 0..size { is_covered(@pieces, file, byte) }
  }

pub spec fn is_covered(pieces: [Piece], file: Int, byte: Int) -> Bool {
  any piece in pieces { piece.covers(file, byte) }
}

pub fn Catalog.new(file_sizes: [FileSize], piece_sizes: [FileSize]) -> Catalog {
  claim result.file_sizes == file_sizes

  var pieces = List<Piece>()
  for file, file_size in file_sizes { pieces.append(cut(file, file_size, piece_sizes[file])) }

  Catalog { file_sizes: copy file_sizes, pieces }
}

fn cut(file: Size, file_size: FileSize, piece_size: FileSize) -> List<Piece> {
  claim every byte in 0..file_size { is_covered(result, file, byte) }

  var pieces = List<Piece>(), start = 0
  while start < file_size {
    size = min(piece_size, file_size - start)
    pieces.push(Piece { file, start, size, checksum: payload.original(file, start, size).checksum })
    start += size
  }

  pieces
}

test "each file is cut separately, and its last piece may be short" {
  expect Catalog([25, 10], [10, 6]).pieces.map(piece => (piece.file, piece.start, Int(piece.size)))
    == [(0, 0, 10), (0, 10, 10), (0, 20, 5), (1, 0, 6), (1, 6, 4)]
}
