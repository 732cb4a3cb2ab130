// Why measuring and counting a region's cells tells whether it's a rectangle.
part of shape

// A part of a set is the whole of it just when it's as large.
proof fn compare_sizes(some_cells: [Cell], whole: [Cell]) {
  require some_cells.all_distinct(cell => cell), whole.all_distinct(cell => cell)
  require every cell in some_cells { whole.has(cell) }
  claim (some_cells.size == whole.size) == every cell in whole { some_cells.has(cell) }

  pigeonhole(some_cells, cell => cell, whole)
  if every cell in whole { some_cells.has(cell) } { pigeonhole(whole, cell => cell, some_cells) }
}

spec fn row(left: Int, right: Int, y: Int) -> List<Cell> {
  require 0 <= left <= right + 1 <= 100, 0 <= y < 100
  claim result.size == right - left + 1 and result.all_distinct(cell => cell)
  claim every cell: Cell {
    result.has(cell) == (left <= cell.x <= right and cell.y == y)
  }

  decreases right + 1

  if right < left { [] } else { row(left, right - 1, y) + [Cell { x: right, y }] }
}

spec fn cells_between(first: Cell, last: Cell) -> List<Cell> {
  require 0 <= first.x <= last.x < 100, 0 <= first.y <= last.y + 1 <= 100
  claim result.size == (last.x - first.x + 1) * (last.y - first.y + 1)
  claim every cell: Cell { result.has(cell) == rules.is_between(first, last, cell) }
  claim result.all_distinct(cell => cell)
  decreases last.y + 1

  if last.y < first.y { return [] }
  cells_between(first, Cell { x: last.x, y: last.y - 1 }) + row(first.x, last.x, last.y)
}

// The region's rightmost column and its lowest row meet at `last`.
spec fn ends_at(region: Region, last: Cell) -> Bool {
  every cell, _ in region.steps { cell.x <= last.x and cell.y <= last.y }
    and any cell, _ in region.steps { cell.x == last.x }
    and any cell, _ in region.steps { cell.y == last.y }
}

proof fn rectangle_by_size(key: Division, region: Region, last: Cell) {
  require is_region_of(key, region), ends_at(region, last)
  claim rules.is_rectangle(key, region.dot)
    == (region.steps.size == (2 * last.x - region.dot.x + 1) * (2 * last.y - region.dot.y + 1))

  first = region.dot.opposite(last)
  prove key.board.has(first) and key.board.has(last)
  prove every cell, _ in region.steps { rules.is_between(first, last, cell) }
  box = cells_between(first, last)
  compare_sizes(region.steps.keys(), box)
  prove rules.fills(key, region.dot, first, last) == (region.steps.size == box.size)
  prove every from: Cell {
    every to: Cell {
      if rules.fills(key, region.dot, from, to) { rules.fills(key, region.dot, first, last) }
    }
  }
}

proof fn size_is_area(key: Division, region: Region) {
  require is_region_of(key, region)
  claim region.steps.size == rules.area_of(key, region.dot)

  compare_sizes(
    region.steps.keys(),
    key.board.cells().filter(cell => key.owner(cell) == region.dot),
  )
}

proof fn reach_is_region(puzzle: Puzzle, key: Division, region: Region) {
  require rules.answers(puzzle, key), puzzle.dots.has(region.dot)
  require key.leads_back(region.dot, region.steps), key.misses_nothing(region.dot, region.steps)
  claim is_region_of(key, region)

  answer.reaches_whole_region(puzzle, key, region.dot, region.steps)
}

proof fn same_dots(a: [Dot], b: [Dot]) {
  require a.all_distinct(dot => dot), b.all_distinct(dot => dot)
  require every dot: Dot { a.has(dot) == b.has(dot) }
  claim is_permutation(a, b)
}

// The totals over an answer's regions are the totals over its puzzle's dots.
proof fn totals_agree(puzzle: Puzzle, key: Division, regions: [Region], plain: [Region]) {
  require rules.answers(puzzle, key), key.has_regions(regions)
  require every region in regions { is_plain(region) returns _ }
  require identical(plain, regions.filter(region => is_plain(region)))

  spec rectangles = puzzle.dots.filter(dot => rules.is_rectangle(key, dot))
  claim regions.size == puzzle.dots.size and plain.size == rectangles.size
  claim plain.sum(region => region.steps.size) == rectangles.sum(dot => rules.area_of(key, dot))

  dots = regions.map(region => region.dot)
  prove every dot in puzzle.dots { key.owner(Cell { x: dot.x / 2, y: dot.y / 2 }) == dot }
  same_dots(dots, puzzle.dots)
  prove every region in regions {
    is_plain(region) == rules.is_rectangle(key, region.dot)
      and region.steps.size == rules.area_of(key, region.dot)
  } by {
    reach_is_region(puzzle, key, region)
    size_is_area(key, region)
  }

  filter_same(regions, region => is_plain(region), region => rules.is_rectangle(key, region.dot))
  totals_by_dot(key, regions)
  permutation_filter(dots, puzzle.dots, dot => rules.is_rectangle(key, dot))
}

proof fn totals_by_dot(key: Division, regions: [Region]) {
  require every region in regions { region.steps.size == rules.area_of(key, region.dot) }

  spec plain = regions.filter(region => rules.is_rectangle(key, region.dot))
  spec dots = regions.map(region => region.dot).filter(dot => rules.is_rectangle(key, dot))
  claim plain.size == dots.size
  claim plain.sum(region => region.steps.size) == dots.sum(dot => rules.area_of(key, dot))

  if regions.size > 0 { totals_by_dot(key, regions[..regions.size - 1]) }
}
