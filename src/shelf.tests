import ./payload { original }

// File 0 is the device's own, and has pieces 0 and 1. There's room to carry piece 2 or 3 of file 1.
fn small_shelf() -> Shelf { Shelf(Catalog([15, 20], [10, 10]), [0], 25) }

test "a file is ready when its last byte arrives" {
  var shelf = small_shelf()
  expect shelf.store(1, original(0, 10, 5)) == :stored
  expect shelf.append(0, original(0, 0, 9)) == :unfinished
  expect not shelf.is_ready(0) and shelf.partial(0).size == 9
  expect shelf.append(0, original(0, 9, 1)) == :stored
  expect shelf.is_ready(0) and shelf.holdings == [true, true, false, false]
}

test "a piece that's damaged, short, long or from elsewhere isn't stored" {
  var shelf = small_shelf()
  wrong =
    each(original(0, 0, 10).damaged(), original(0, 0, 9), original(0, 0, 11), original(1, 0, 10))
  expect shelf.store(0, wrong) == :damaged
  expect not shelf.has(0)
}

test "a download that fails its check starts again from the first byte" {
  var shelf = small_shelf()
  expect shelf.append(0, original(0, 0, 4).damaged()) == :unfinished
  expect shelf.append(0, original(0, 4, 6)) == :damaged
  expect not shelf.has(0) and shelf.partial(0).size == 0
}

test "carried pieces never take the room for the device's own files" {
  var shelf = small_shelf()
  expect shelf.append(2, original(1, 0, 1)) == :unfinished
  expect shelf.store(3, original(1, 10, 10)) == :unwanted
  expect shelf.store(0, original(0, 0, 10)) == :stored
  shelf.discard(2)
  expect shelf.store(3, original(1, 10, 10)) == :stored
}

test "a checked piece of the device's own file is never lost" {
  var shelf = small_shelf()
  expect shelf.store(0, original(0, 0, 10)) == :stored
  shelf.discard(0)
  expect shelf.store(0, original(0, 0, 10).damaged()) == :unwanted
  expect shelf.append(0, original(0, 0, 1)) == :unwanted
  expect shelf.has(0)
}
