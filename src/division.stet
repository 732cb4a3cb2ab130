// Which dot each cell belongs to. While a puzzle is being solved, some cells are still open.
import ./board { Board, Cell, Dot, Puzzle }
import ./rules

pub type Division { pub readonly board: Board, owners: List<Dot?> }
  claim @owners.size == @board.area()

// A dot with its cells, each with its number of steps from the dot. The nearest come first.
pub data Region { dot: Dot, steps: Map<Cell, Int> }

// Returns a division in which every cell is open.
pub fn Division.new(board: Board) -> Division {
  claim result.board == board and every cell: Cell { result.owner(cell) is none }

  Division { board, owners: List.filled(board.area(), none) }
}

// Returns none if the cell is open or off the board.
pub fn Division.owner(self, cell: Cell) -> Dot? {
  claim if result is not none { @board.has(cell) }

  if @board.has(cell) { @owners[@board.index(cell)] } else { none }
}

pub fn Division.assign(edit self, cell: Cell, dot: Dot) {
  require @board.has(cell)

  claim @board == old @board
  claim every other: Cell {
    @owner(other) == if other == cell { dot } else { (old self).owner(other) }
  }

  @owners[@board.index(cell)] = dot
}

pub spec fn Division.is_full(self) -> Bool {
  every cell: Cell {
    if @board.has(cell) { @owner(cell) is not none }
  }
}

pub fn Division.open_cells(self) -> List<Cell> {
  claim result.is_empty() == @is_full()

  @board.cells().filter(cell => @owner(cell) is none)
}

fn Division.is_free_for(self, cell: Cell, dot: Dot) -> Bool {
  @board.has(cell) and (@owner(cell) is none or @owner(cell) == dot)
}

// Symmetry: a dot can only have a cell if it can have the opposite cell too.
pub fn Division.allows(self, cell: Cell, dot: Dot) -> Bool {
  @is_free_for(cell, dot) and @is_free_for(dot.opposite(cell), dot)
}

// Each of the cells is allowed, and is under the dot or one step beyond another of them.
pub spec fn Division.leads_back(self, dot: Dot, steps: Map<Cell, Int>) -> Bool {
  every cell, distance in steps {
    @board.has(cell)
      and @allows(cell, dot)
      and distance >= 0
      and (rules.lies_on(dot, cell) or any before: Cell {
        rules.share_a_side(before, cell) and steps.get(before) == distance - 1
      })
  }
}

// The cells include each allowed one that's under the dot or beside another of them.
pub spec fn Division.misses_nothing(self, dot: Dot, steps: Map<Cell, Int>) -> Bool {
  every cell: Cell {
    if rules.lies_on(dot, cell) and @allows(cell, dot) { steps.has(cell) }
  } and every cell, _ in steps { @has_neighbors(dot, steps, cell) }
}

spec fn Division.has_neighbors(self, dot: Dot, steps: Map<Cell, Int>, cell: Cell) -> Bool {
  every next: Cell {
    if rules.share_a_side(cell, next) and @allows(next, dot) { steps.has(next) }
  }
}

// Reachability: returns the largest region that the dot could have, by spreading from it through
// the cells that symmetry allows. Once no cell is open, that's the region that it has.
pub fn Division.reach(self, dot: Dot) -> Region {
  claim result.dot == dot
  claim @leads_back(dot, result.steps)
  claim @misses_nothing(dot, result.steps)

  var steps = Map<Cell, Int>()
  core = dot.core()
  for at, cell in core {
    invariant every other, distance in steps {
      distance == 0 and rules.lies_on(dot, other) and @allows(other, dot)
    }

    invariant every other in core[..at] {
      if @allows(other, dot) { steps.has(other) }
    }

    if @allows(cell, dot) { steps[cell] = 0 }
  }

  var done = 0
  while done < steps.size {
    invariant 0 <= done <= steps.size
    invariant @leads_back(dot, steps)
    invariant every other: Cell {
      if rules.lies_on(dot, other) and @allows(other, dot) { steps.has(other) }
    }

    invariant every i in 0..done { @has_neighbors(dot, steps, steps.key_at(i)) }

    cell = steps.key_at(done)
    distance = steps.value_at(done)
    spec before = steps
    around = cell.neighbors()
    for at, next in around {
      invariant @leads_back(dot, steps) and steps.get(cell) == distance
      invariant steps.size >= before.size
        and every i in 0..before.size { steps.key_at(i) == before.key_at(i) }
      invariant every other: Cell {
        if before.has(other) { steps.has(other) }
      }

      invariant every other in around[..at] {
        if @allows(other, dot) { steps.has(other) }
      }

      if @allows(next, dot) and not steps.has(next) { steps[next] = distance + 1 }
    }

    done += 1
  }

  Region { dot, steps }
}

// Returns the dots in reading order, which says nothing about their regions.
pub fn Division.puzzle(self) -> Puzzle {
  claim result.board == @board
  claim every dot: Dot {
    result.dots.has(dot) == any cell: Cell { @owner(cell) == dot }
  }

  prove every at, owner in @owners {
    @owner(Cell { x: at % @board.width, y: at / @board.width }) == owner
  }

  dots = Set.of(@owners.filter_map(owner => owner)).keys()
  Puzzle { board: @board, dots: dots.sorted_by(dot => (dot.y, dot.x)) }
}

// There's one region for each dot that owns a cell, and it's all that the dot can reach.
pub spec fn Division.has_regions(self, regions: [Region]) -> Bool {
  dots = regions.map(region => region.dot)
  dots.all_distinct(dot => dot)
    and every dot: Dot {
      dots.has(dot) == any cell: Cell { @owner(cell) == dot }
    }
    and every region in regions {
      @leads_back(region.dot, region.steps) and @misses_nothing(region.dot, region.steps)
    }
}

pub fn Division.regions(self) -> List<Region> {
  claim @has_regions(result)

  @puzzle().dots.map(dot => @reach(dot))
}
