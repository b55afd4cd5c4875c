fn expect_each_found(cells: [Cell]) {
  var index = CellIndex()
  index.reserve(0, cells.size)
  for at, cell in cells { expect index.find_or_add(cells[..at], cell, u32(at)) == at }
  for at, cell in cells {
    expect index.find(cells, cell) == u32(at)
    expect index.find_or_add(cells, cell, u32(cells.size)) == at
  }

  expect index.find(cells, Cell(:sum, 0, 0)) is none
}

test "every cell is found, though they all have the same link" {
  expect_each_found([Cell(:x)] + List.filled_by(4096, word => Cell(:digit, 0, u32(word))))
}

test "every cell is found, however far it is from its link" {
  distance = each(2, 32_766, 32_767, 32_768, 32_769)
  chain = List.filled_by(distance - 1, at => Cell(:digit, u32(at), 99))
  expect_each_found(
    [Cell(:x)] + chain + List.filled_by(9, at => Cell(:digit, u32(at / 3), u32(at)))
  )
}
