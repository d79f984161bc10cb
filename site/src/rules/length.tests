import ./shop { typical_shop }

// An M20 has 3 mm washers and an 18 mm nut, shows 5 mm of thread, and takes a nut for 36 mm.
const m20 = typical_shop().m20

test "a length that's exactly enough is chosen, and a tenth more takes the next" {
  expect choose(m20.stock, m20, 31, 2, 2) == Choice { length: 60, packing: 0 }
  expect choose(m20.stock, m20, 31.1, 2, 2) == Choice { length: 65, packing: 0 }
}

test "each washer counts toward the length" {
  expect choose(m20.stock, m20, 22, 0, 2) == Choice { length: 45, packing: 0 }
  expect choose(m20.stock, m20, 22, 1, 2) == Choice { length: 50, packing: 0 }
  expect choose(m20.stock, m20, 22, 2, 2) == Choice { length: 55, packing: 0 }
}

test "a gap in the stock is packed with washers, as far as the shop allows" {
  // The grip needs 101 mm. A 120 leaves 42 mm past two washers, which is 6 more than its thread.
  expect choose(m20.stock, m20, 72, 2, 2) == Choice { length: 120, packing: 2 }
  expect choose(m20.stock, m20, 75, 2, 2) == Choice { length: 120, packing: 1 }
  expect choose(m20.stock, m20, 72, 2, 1) is none
}

test "stock may be unsorted, too short or empty" {
  expect choose([70, 45, 60, 65], m20, 30, 2, 0)?.length == 60
  expect choose(m20.stock, m20, 112, 2, 2) is none
  expect choose([], m20, 20, 2, 2) is none
}
