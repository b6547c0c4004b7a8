// A stand-in for a run of bytes, so that a 100 GB download needs no memory to simulate.
//
// Each position in a file has a scrambled number, and a run's checksum is the difference between
// the numbers at its ends. So joined runs have the checksum of the whole only if they're the right
// ones: a byte that's missing, repeated or damaged changes it, as it would change a real hash.

pub data Payload { size: Size = 0, checksum: u64 = 0 }

fn scramble(number: u64) -> u64 {
  first = (number ^ (number >> 30)) *% 0xbf58_476d_1ce4_e5b9
  second = (first ^ (first >> 27)) *% 0x94d0_49bb_1331_11eb
  second ^ (second >> 31)
}

fn marker(file: Size, position: Size) -> u64 { scramble(scramble(u64(file) + 1) +% u64(position)) }

// The true contents of part of a file, as the outside server has them.
pub fn original(file: Size, start: Size, size: Size) -> Payload {
  Payload { size, checksum: marker(file, start + size) -% marker(file, start) }
}

pub fn Payload.followed_by(self, more: Payload) -> Payload {
  Payload { size: @size + more.size, checksum: @checksum +% more.checksum }
}

pub fn Payload.damaged(self) -> Payload { Payload { size: @size, checksum: scramble(~@checksum) } }

test "runs join up to the whole only if none is missing, repeated or damaged" {
  (first, second, whole) = (original(0, 0, 5), original(0, 5, 5), original(0, 0, 10))
  expect first.followed_by(second) == whole
  expect first.followed_by(first) != whole
  expect first.followed_by(original(0, 6, 5)) != whole
  expect first.followed_by(original(1, 5, 5)) != whole
  expect first.damaged().followed_by(second) != whole
}
