fn hull_of(offers: [(Size, F32)]) -> List<Size> {
  settings = offers.map(((size, error)) => Setting { quality: 0, size, error })
  var hull = List<Size>()
  find_hull(settings, 0, settings.size, edit hull)
  hull
}

test "a setting that's larger and no better is dropped" {
  expect hull_of([(20, 5), (10, 9), (30, 5), (10, 7), (15, 8)]) == [3, 0]
}

test "a setting is dropped if the one after it is a better buy" {
  expect hull_of([(10, 100), (20, 95), (30, 90), (40, 10), (50, 9)]) == [0, 3, 4]
}

test "equally good steps are all kept" {
  expect hull_of([(10, 30), (20, 20), (30, 10)]) == [0, 1, 2]
}

test "the least gain over the most bytes isn't rounded away" {
  (from, to) = each((F32.from_bits(1), F32(0)), (F32(0), -F32.from_bits(1)))
  expect saving_per_byte(
    Setting { quality: 0, size: 0, error: from },
    Setting { quality: 1, size: 1 << 56, error: to },
  ) > least_saving
}
