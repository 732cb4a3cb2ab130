// Reads a puzzle back from what was printed or drawn, as a visitor would. It calls none of the code
// that draws.
import html { Tag }
import ./board { Board, Dot, Puzzle }

pub fn printed_puzzle(text: Str) -> Puzzle {
  rows = text.lines().map(line => line.char_list())
  board = Board { width: rows[0].size / 4, height: rows.size / 2 }
  expect rows.size == 2 * board.height + 1 and rows.all(row => row.size == 4 * board.width + 1)

  var dots = List<Dot>()
  for y, row in rows {
    for x, symbol in row {
      if symbol != '●' { continue }
      expect x % 2 == 0
      dots.push(Dot { x: x / 2 - 1, y: y - 1 })
    }
  }

  Puzzle { board, dots }
}

// A tag, with those that it's inside of. The outermost comes first.
data Element { tag: Tag, parents: List<Tag> }

fn elements(svg: Str) -> List<Element> {
  var found = List<Element>(), parents = List<Tag>()
  for token in html.tokens(svg) {
    if token is :end(_) { _ = parents.pop() }
    if token is :start(tag) {
      found.push(Element { tag, parents })
      if not tag.is_self_closing { parents.push(tag) }
    }
  }

  found
}

fn attribute(tag: Tag, name: Str) -> Str { tag.get(name) else panic("an attribute is missing") }

fn numbers(text: Str) -> List<Int> {
  text.words().map(word => word.to_int() else panic("not a whole number"))
}

fn number(tag: Tag, name: Str) -> Int { numbers(attribute(tag, name))[0] }

// Returns what's drawn straight on the board, from the bottom up. Nothing has moved any of it.
fn marks(svg: Str) -> List<Tag> {
  tags = elements(svg).filter_map(element => {
    if element.parents.map(tag => tag.name) == ["svg", "svg"] { copy element.tag } else { none }
  })

  expect tags.all(tag => tag.get("transform") is none)
  tags
}

// Also expects that the board is all on the page, and is ruled into cells that are 100 wide.
fn drawn_board(svg: Str) -> Board {
  all = elements(svg)
  [page, frame] = all.filter(element => element.tag.name == "svg") else panic("there's no board")
  [0, 0, page_width, page_height] = numbers(attribute(page.tag, "viewbox")) else panic("no size")
  expect 0 < number(frame.tag, "x") < page_width - number(frame.tag, "width")
  expect 0 < number(frame.tag, "y") < page_height - number(frame.tag, "height")
  expect frame.tag.get("transform") is none

  [0, 0, width, height] = numbers(attribute(frame.tag, "viewbox")) else panic("no size")
  expect width % 100 == 0 and height % 100 == 0

  var grid = ""
  for x in 100..width by 100 { grid.add("M{x} 0V{height}") }
  for y in 100..height by 100 { grid.add("M0 {y}H{width}") }
  expect all.any(element => element.parents.has(frame.tag) and element.tag.get("d") == grid)

  Board { width: width / 100, height: height / 100 }
}

pub fn drawn_puzzle(svg: Str) -> Puzzle {
  tags = marks(svg)
  circles = tags.filter(tag => tag.name == "circle")
  expect tags.last_items(circles.size) == circles  // Nothing covers a dot.

  var dots = List<Dot>()
  for circle in circles {
    (x, y) = (number(circle, "cx"), number(circle, "cy"))
    expect x % 50 == 0 and y % 50 == 0 and 10 <= number(circle, "r") <= 25
    dots.push(Dot { x: x / 50 - 1, y: y / 50 - 1 })
  }

  Puzzle { board: drawn_board(svg), dots }
}

// Returns the stars above the board, as in "★☆☆".
pub fn stars(svg: Str) -> Text {
  paths = elements(svg).filter(element => element.parents.size == 1 and element.tag.name == "path")
  paths.map(star => if star.tag.get("fill") == "none" { "☆" } else { "★" }).join("")
}
