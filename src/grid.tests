test "the border lists each edge cell once, at its place" (shape: Shape) {
  border = shape.border()
  expect border.size == shape.cells().count(cell => shape.is_on_border(cell))
  for at, cell in border {
    expect shape.place_on_border(cell) == at
    expect cell.neighbors().has(border[(at + 1) % border.size])
  }
}
