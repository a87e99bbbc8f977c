fn label(grid: Floor, x: Int, y: Int) -> Int {
  if grid.is_open(x, y) { x * 100 + y } else { -1 }
}

test "each cell is found where it was filled, beside its neighbors" {
  // One tile in the middle is all wall.
  var grid = Floor(19, 10), open = List<Cell>()
  for y in 0..10 {
    for x in 0..19 {
      if x / 8 != 1 or y / 4 != 1 { open.push(Cell { x, y }) }
    }
  }

  for cell in open { grid.open_cell(cell) }
  tiling = Tiling(grid)
  expect tiling.count() == 9
  blocks = tiling.fill((x, y) => label(grid, x, y))
  (axis, dx, dy) = each((Axis.across, 1, 0), (Axis.down, 0, 1))
  for Cell { x, y } in open {
    (tile, lane) = tiling.locate(Cell { x, y })
    (own, next, previous) = (blocks[tile], tiling.next(axis, tile), tiling.previous(axis, tile))
    expect own[lane] == label(grid, x, y)
    expect ahead(axis, own, blocks[next])[lane] == label(grid, x + dx, y + dy)
    expect behind(axis, own, blocks[previous])[lane] == label(grid, x - dx, y - dy)
  }
}
