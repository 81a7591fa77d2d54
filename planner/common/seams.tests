fn anchors(durations: [Size], cut: Size, min_hold: Size) -> List<Int> {
  pieces = List.filled_by(durations.size, i => Piece {
    duration: durations[i],
    settings: [],
    cut: i == cut,
  })

  seams_of(pieces, Limits { budget: 0, min_hold }).map(seam => seam.anchor)
}

test "an anchor is the last piece that started a whole hold ago" {
  expect anchors([1, 1, 1, 1, 1, 1], 0, 2) == [-1, -1, 0, 1, 2, -1]
  expect anchors([5, 0, 1, 1, 0, 9], 0, 2) == [-1, 0, 0, 0, 2, 2]
  expect anchors([0, 0, 0], 0, 0) == [-1, 0, 1]
}

test "a hold reaches neither back nor forward across a cut" {
  expect anchors([1, 1, 1, 1, 1, 1, 1, 1], 4, 2) == [-1, -1, 0, -1, 3, -1, 4, -1]
}

test "durations may add up to more than an Int holds" {
  expect anchors(List.filled(300, 1 << 56), 0, 1 << 56) == List.filled_by(300, i => i - 1)
}
