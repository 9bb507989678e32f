import ./progression { Progression }

fn words_at(start: u16, stride: Stride, is_store: Bool = false) -> Stream {
  Stream { addresses: Progression { start, stride }, access: :bytes8, is_store }
}

test "a window covers the stores, and notes how far the loads look ahead" {
  streams = [words_at(16, 8), words_at(20, 8), words_at(900, 2), words_at(16, 8, is_store: true)]
  expect Window.of(streams, 100, 2000) == Window { start: 16, end: 816, stride: 8, overhang: 4 }
}

test "a window may go down, and its loads then look ahead to lower addresses" {
  store = words_at(808, -8, is_store: true)
  expect Window.of([words_at(808, -8), words_at(805, -8), words_at(900, 2), store], 100, 2000)
    == Window { start: 16, end: 816, stride: 8, overhang: 3, goes_down: true }
  expect Window.of([words_at(809, -8), store], 100, 2000) is none
  expect Window.of([words_at(16, 8), store], 100, 2000) is none
}

test "there's no window if a pass could see another's store" {
  store = words_at(400, 8, is_store: true)
  expect Window.of([words_at(0, 8), store], 100, 2000) is none
  expect Window.of([words_at(0, 8), store], 50, 2000) is not none
  expect Window.of([words_at(400, 4), store], 100, 2000) is none
  expect Window.of([words_at(404, 8, is_store: true), store], 100, 2000) is none
}

test "a load can cross from a thread's own bytes into its seam" {
  (own, seam) = ([u8(1), 2, 3], [u8(4), 5])
  around = Surroundings { own_start: 10, seam, seam_start: 13 }
  expect around.load(own, :bytes4, 11) == 0x0504_0302
  expect around.load(own, :bytes4, 12) is none
}

test "a load can cross from a seam into the thread's own bytes" {
  (seam, own) = ([u8(1), 2], [u8(3), 4, 5])
  around = Surroundings { own_start: 10, seam, seam_start: 8 }
  expect around.load(own, :bytes4, 9) == 0x0504_0302
  expect around.load(own, :bytes4, 7) is none
}
