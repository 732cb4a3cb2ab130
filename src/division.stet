// Which dot each cell belongs to. While a puzzle is being solved, some cells are still open.
import ./board { Board, Cell, Dot, Puzzle }

pub type Division { pub readonly board: Board, owners: List<Dot?> }

// A dot with its cells, each with its number of steps from the dot. The nearest come first.
pub data Region { dot: Dot, steps: Map<Cell, Int> }

// Returns a division in which every cell is open.
pub fn Division.new(board: Board) -> Division {
  Division { board, owners: List.filled(board.area(), none) }
}

// Returns none if the cell is open or off the board.
pub fn Division.owner(self, cell: Cell) -> Dot? {
  if @board.has(cell) { @owners[@board.index(cell)] } else { none }
}

pub fn Division.assign(edit self, cell: Cell, dot: Dot) {
  require @board.has(cell)

  @owners[@board.index(cell)] = dot
}

pub fn Division.open_cells(self) -> List<Cell> {
  @board.cells().filter(cell => @owner(cell) is none)
}

fn Division.is_free_for(self, cell: Cell, dot: Dot) -> Bool {
  @board.has(cell) and (@owner(cell) is none or @owner(cell) == dot)
}

// Symmetry: a dot can only have a cell if it can have the opposite cell too.
fn Division.allows(self, cell: Cell, dot: Dot) -> Bool {
  @is_free_for(cell, dot) and @is_free_for(dot.opposite(cell), dot)
}

// Reachability: returns the largest region that the dot could have, by spreading from it through
// the cells that symmetry allows. Once no cell is open, that's the region that it has.
pub fn Division.reach(self, dot: Dot) -> Region {
  var steps = Map<Cell, Int>()
  for cell in dot.core() {
    if @allows(cell, dot) { steps[cell] = 0 }
  }

  var done = 0
  while done < steps.size {
    cell = steps.key_at(done)
    distance = steps.value_at(done)
    for next in cell.neighbors() {
      if @allows(next, dot) and not steps.has(next) { steps[next] = distance + 1 }
    }

    done += 1
  }

  Region { dot, steps }
}

// Returns the dots in reading order, which says nothing about their regions.
pub fn Division.puzzle(self) -> Puzzle {
  dots = Set.of(@owners.filter_map(owner => owner)).keys()
  Puzzle { board: @board, dots: dots.sorted_by(dot => (dot.y, dot.x)) }
}

pub fn Division.regions(self) -> List<Region> { @puzzle().dots.map(dot => @reach(dot)) }
