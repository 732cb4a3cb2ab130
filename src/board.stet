// The board's geometry: cells, dots and half turns.
import ./rules

pub type Side = Int where 1 <= it <= 100
pub type HalfSteps = Int where 0 <= it <= 200

// Columns count from the left and rows from the top. A cell may be off the board.
pub data Cell { x: Int, y: Int }

// A region's center, in half cells from the middle of the top left cell. It's inside a cell if both
// numbers are even, on an edge if one is odd, and at a corner if both are.
pub data Dot { x: HalfSteps, y: HalfSteps }

pub data Board { width: Side, height: Side }

// All that a visitor is given. No two dots are in the same place, and none is on the rim.
pub data Puzzle { board: Board, dots: List<Dot> }
  where Set.of(dots).size == dots.size,
    every dot in dots {
      dot.x <= 2 * board.width - 2 and dot.y <= 2 * board.height - 2
    }

pub fn Cell.neighbors(self) -> [Cell; 4] {
  claim every cell: Cell { result.has(cell) == rules.share_a_side(self, cell) }

  [
    Cell { x: @x + 1, y: @y },
    Cell { x: @x, y: @y + 1 },
    Cell { x: @x - 1, y: @y },
    Cell { x: @x, y: @y - 1 },
  ]
}

pub fn Cell.middle(self) -> Dot { Dot { x: 2 * @x, y: 2 * @y } }

// Returns where a half turn around this dot takes the cell.
pub fn Dot.opposite(self, cell: Cell) -> Cell { Cell { x: @x - cell.x, y: @y - cell.y } }

// Returns the one, two or four cells that the dot lies on.
pub fn Dot.core(self) -> List<Cell> {
  claim every cell: Cell { result.has(cell) == rules.lies_on(self, cell) }

  left = @x / 2
  top = @y / 2
  var cells: List<Cell> = [Cell { x: left, y: top }]
  if @x % 2 == 1 { cells.push(Cell { x: left + 1, y: top }) }
  if @y % 2 == 1 { cells.push(Cell { x: left, y: top + 1 }) }
  if @x % 2 == 1 and @y % 2 == 1 { cells.push(Cell { x: left + 1, y: top + 1 }) }
  cells
}

pub fn Board.area(self) -> Int { @width * @height }

pub fn Board.has(self, cell: Cell) -> Bool { 0 <= cell.x < @width and 0 <= cell.y < @height }

// Returns the cell's position in reading order.
pub fn Board.index(self, cell: Cell) -> Int {
  require @has(cell)

  cell.y * @width + cell.x
}

// Returns every cell, in reading order.
pub fn Board.cells(self) -> List<Cell> {
  claim every cell in result { @has(cell) }
  claim every cell: Cell {
    if @has(cell) { result[@index(cell)] == cell }
  }

  claim result.size == @area() and result.all_distinct(cell => cell)

  List.filled_by(@area(), index => Cell { x: index % @width, y: index / @width })
}
