// Traces the border of a region, as an SVG path.
import ./board { Cell }
import ./division { Region }
import ./drawing { unit }

// One side of a cell, walked clockwise around that cell.
data Edge { cell: Cell, heading: Heading }

// `x` and `y` are the corner of the cell that a side with this heading ends at.
table Heading | dx: Int | dy: Int | x: Int | y: Int {
  east        | 1       | 0       | 1      | 0
  south       | 0       | 1       | 1      | 1
  west        | -1      | 0       | 0      | 1
  north       | 0       | -1      | 0      | 0
}

fn Heading.right(self) -> Heading { Heading.all[(Int(self) + 1) % 4] }
fn Heading.left(self) -> Heading { Heading.all[(Int(self) + 3) % 4] }
fn Heading.step(self, cell: Cell) -> Cell { Cell { x: cell.x + @dx, y: cell.y + @dy } }

// Follows the border with the region on its right. Where two of the region's cells only meet at a
// corner, it turns right, so that they aren't drawn as joined.
fn Edge.next(self, region: Region) -> Edge {
  ahead = @heading.step(@cell)
  if not region.steps.has(ahead) { return Edge { cell: @cell, heading: @heading.right() } }

  beyond = @heading.left().step(ahead)
  if region.steps.has(beyond) { return Edge { cell: beyond, heading: @heading.left() } }
  Edge { cell: ahead, heading: @heading }
}

// Returns the point that's `distance` along `heading` from the end of this edge.
fn Edge.point(self, heading: Heading, distance: Int) -> Text {
  x = unit * (@cell.x + @heading.x) + distance * heading.dx
  y = unit * (@cell.y + @heading.y) + distance * heading.dy
  "{x} {y}"
}

// Returns a closed path around the region, and one around each hole in it, with rounded corners.
pub fn path(region: Region, radius: Int) -> Text {
  var walked = Set<Edge>(), text = ""
  for cell, _ in region.steps {
    if region.steps.has(Heading.north.step(cell)) { continue }

    var edge = Edge { cell, heading: :east }
    if walked.has(edge) { continue }

    text.add("M{edge.point(:west, unit / 2)}")
    while walked.add(edge) {
      next = edge.next(region)
      if next.heading != edge.heading {
        clockwise = if next.heading == edge.heading.right() { 1 } else { 0 }
        text.add("L{edge.point(edge.heading, -radius)}")
        text.add("A{radius} {radius} 0 0 {clockwise} {edge.point(next.heading, radius)}")
      }

      edge = next
    }

    text.add("Z")
  }

  text
}
