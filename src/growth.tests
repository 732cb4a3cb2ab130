import ./answer

type SmallSide = Int where 1 <= it <= 6

fn grown(board: Board, seed: Int) -> Division {
  var rng = random.new(seed)
  grow(board, edit rng)
}

test "the board is a valid division after every change, kept or undone" (
  width: SmallSide,
  height: SmallSide,
  seed: u32,
  allowed_loss: u8,
) {
  board = Board { width, height }
  var rng = random.new(seed), division = Division(board)
  for cell in board.cells() { division.assign(cell, cell.middle()) }
  for cell in board.cells() + board.cells().reversed() {
    before = copy division
    if stir(edit division, cell, allowed_loss, edit rng) is none { expect division == before }
    expect answer.is_answer(division.puzzle(), division)
  }
}

test "scraps are merged, arms curl, and dots lie in cells, on edges and at corners" {
  regions = grown(Board { width: 12, height: 12 }, 1).regions()
  swirls = regions.filter(region => not shape.is_plain(region))
  expect swirls.sum(region => region.steps.size) >= 120
  expect swirls.sum(region => shape.curl(region).abs()) >= 48
  expect Set.of(swirls.map(region => region.dot.core().size)) == Set.of([1, 2, 4])
}
