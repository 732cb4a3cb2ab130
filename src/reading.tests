// Reads a puzzle back from what was printed or drawn, as a visitor would. It calls none of the code
// that draws.
import html { Tag }
import ./board { Board, Dot, Puzzle }

pub fn printed_puzzle(text: Str) -> Puzzle {
  rows = text.lines().map(line => line.char_list())
  board = Board { width: rows[0].size / 4, height: rows.size / 2 }
  expect rows.size == 2 * board.height + 1 and rows.all(row => row.size == 4 * board.width + 1)

  var dots = List<Dot>()
  for y, row in rows {
    for x, symbol in row {
      if symbol != '●' { continue }
      expect x % 2 == 0
      dots.push(Dot { x: x / 2 - 1, y: y - 1 })
    }
  }

  Puzzle { board, dots }
}

// A tag, with those that it's inside of. The outermost comes first.
data Element { tag: Tag, parents: List<Tag> }

fn elements(svg: Str) -> List<Element> {
  var found = List<Element>(), parents = List<Tag>()
  for token in html.tokens(svg) {
    if token is :end(_) { _ = parents.pop() }
    if token is :start(tag) {
      found.push(Element { tag, parents })
      if not tag.is_self_closing { parents.push(tag) }
    }
  }

  found
}

fn attribute(tag: Tag, name: Str) -> Str { tag.get(name) else panic("an attribute is missing") }

fn numbers(text: Str) -> List<Int> {
  text.words().map(word => word.to_int() else panic("not a whole number"))
}

fn number(tag: Tag, name: Str) -> Int { numbers(attribute(tag, name))[0] }

// Returns what's drawn straight on the board, from the bottom up. Nothing has moved any of it.
fn marks(svg: Str) -> List<Tag> {
  tags = elements(svg).filter_map(element => {
    if element.parents.map(tag => tag.name) == ["svg", "svg"] { copy element.tag } else { none }
  })

  expect tags.all(tag => tag.get("transform") is none)
  tags
}

// Also expects that the board is all on the page, and is ruled into cells that are 100 wide.
fn drawn_board(svg: Str) -> Board {
  all = elements(svg)
  [page, frame] = all.filter(element => element.tag.name == "svg") else panic("there's no board")
  [0, 0, page_width, page_height] = numbers(attribute(page.tag, "viewbox")) else panic("no size")
  expect 0 < number(frame.tag, "x") < page_width - number(frame.tag, "width")
  expect 0 < number(frame.tag, "y") < page_height - number(frame.tag, "height")
  expect frame.tag.get("transform") is none

  [0, 0, width, height] = numbers(attribute(frame.tag, "viewbox")) else panic("no size")
  expect width % 100 == 0 and height % 100 == 0

  var grid = ""
  for x in 100..width by 100 { grid.add("M{x} 0V{height}") }
  for y in 100..height by 100 { grid.add("M0 {y}H{width}") }
  expect all.any(element => element.parents.has(frame.tag) and element.tag.get("d") == grid)

  Board { width: width / 100, height: height / 100 }
}

pub fn drawn_puzzle(svg: Str) -> Puzzle {
  tags = marks(svg)
  circles = tags.filter(tag => tag.name == "circle")
  expect tags.last_items(circles.size) == circles  // Nothing covers a dot.

  var dots = List<Dot>()
  for circle in circles {
    (x, y) = (number(circle, "cx"), number(circle, "cy"))
    expect x % 50 == 0 and y % 50 == 0 and 10 <= number(circle, "r") <= 25
    dots.push(Dot { x: x / 50 - 1, y: y / 50 - 1 })
  }

  Puzzle { board: drawn_board(svg), dots }
}

// Returns the options that the outermost element carries.
pub fn options(svg: Str) -> Text {
  all = elements(svg)
  expect all[0].tag.name == "svg"
  attribute(all[0].tag, "data-options")
}

// Returns the stars above the board, as in "★☆☆".
pub fn stars(svg: Str) -> Text {
  paths = elements(svg).filter(element => element.parents.size == 1 and element.tag.name == "path")
  paths.map(star => if star.tag.get("fill") == "none" { "☆" } else { "★" }).join("")
}

// Returns the points of each loop in a path. A rounded corner is cut straight across.
fn loops(path: Str) -> List<List<(Int, Int)>> {
  expect path.ends_with("Z")
  path.trim_suffix("Z").split('Z').map(part => {
    part.trim_prefix("M").replace("A", "L").split('L').map(command => {
      [x, y] = numbers(command).last_items(2) else panic("a command ends at a point")
      (x, y)
    })
  })
}

// As in SVG, a point is inside if the path winds around it, so a hole has to run the other way.
fn winds_around(path: [List<(Int, Int)>], x: Int, y: Int) -> Bool {
  var turns = 0
  for points in path {
    for at, (from_x, from_y) in points {
      (to_x, to_y) = points[(at + 1) % points.size]
      side = (to_x - from_x) * (y - from_y) - (x - from_x) * (to_y - from_y)
      if from_y <= y < to_y and side > 0 { turns += 1 }
      if to_y <= y < from_y and side < 0 { turns -= 1 }
    }
  }

  turns != 0
}

// A cell's middle, and a point just inside each of its sides.
const probes = [(50, 50), (2, 50), (98, 50), (50, 2), (50, 98)]

// A cell of the key, with the dot and the fill of the shape that it's in.
pub data Patch { dot: Dot, fill: Text }

// Returns the cells in reading order. Expects each to be wholly in one shape, which has one dot.
fn patches(puzzle: Puzzle, shapes: [Tag]) -> List<Patch> {
  expect shapes.size == puzzle.dots.size
  paths = shapes.map(shape => loops(attribute(shape, "d")))
  var found = List<Patch>()
  for top in 0..100 * puzzle.board.height by 100 {
    for left in 0..100 * puzzle.board.width by 100 {
      at = paths.find_where(path => winds_around(path, left + 50, top + 50))
        else panic("a cell is in no shape")
      for other, path in paths {
        for (x, y) in probes {
          expect winds_around(path, left + x, top + y) == (other == at)
        }
      }

      [dot] = puzzle.dots.filter(
        spot => winds_around(paths[at], 50 * spot.x + 50, 50 * spot.y + 50)
      ) else panic("a shape doesn't have exactly one dot")
      found.push(Patch { dot, fill: shapes[at].get("fill") else "" })
    }
  }

  found
}

// Returns the shape that each layer of clouds is cut to.
fn cloud_shapes(svg: Str) -> List<Tag> {
  clips = elements(svg).filter(element => element.parents.last()?.name == "clippath")
  marks(svg).filter_map(tag => {
    link = try tag.get("clip-path")
    clip = try clips.first_where(shape => link == "url(#{attribute(shape.parents[2], "id")})")
    copy clip.tag
  })
}

// Returns the key's cells in reading order. Expects that its colors, its clouds and its borders all
// divide the board in the same way.
pub fn drawn_key(svg: Str) -> List<Patch> {
  puzzle = drawn_puzzle(svg)
  paths = marks(svg).filter(tag => tag.name == "path")
  colored = patches(puzzle, paths.filter(tag => tag.get("fill") != "none"))
  borders = paths.filter(tag => (tag.get("stroke") else "none") != "none")
  for shapes in [borders, cloud_shapes(svg)] {
    expect patches(puzzle, shapes).map(patch => patch.dot) == colored.map(patch => patch.dot)
  }

  colored
}

// Returns 1 if a band around the origin winds clockwise on its way out, and -1 if it winds the
// other way. The y axis points down the page.
fn spin_of(band: Str) -> Int {
  values = band.words().map(word => word.to_float() else panic("not a number"))
  var swept = 0.0
  for at in 0..values.size - 2 by 2 {
    (x, y, next_x, next_y) = (values[at], values[at + 1], values[at + 2], values[at + 3])
    clockwise = x * next_y - y * next_x
    is_outward = next_x * next_x + next_y * next_y > x * x + y * y
    swept += if is_outward { clockwise } else { -clockwise }
  }

  expect swept != 0.0
  if swept > 0.0 { 1 } else { -1 }
}

expect spin_of("0 -1 2 0 0 3") == 1  // From the top, to the right, to the bottom.

// Returns the spin of each cloud band around this dot.
pub fn cloud_spins(svg: Str, dot: Dot) -> List<Int> {
  place = "translate({50 * dot.x + 50} {50 * dot.y + 50})"
  var spins = List<Int>()
  for element in elements(svg).filter(found => found.tag.get("transform") == place) {
    expect element.parents.all(tag => tag.get("transform") is none)  // Nothing mirrors it.
    for band in attribute(element.tag, "d").trim_suffix("Z").split('Z') {
      spins.push(spin_of(band.trim_prefix("M")))
    }
  }

  spins
}

// A picture in a set's document, with the text below it.
pub data Figure { svg: Text, label: Text }

pub data Document { options: Text, pages: List<List<Figure>> }

pub fn Document.figures(self) -> List<Figure> { @pages.flat_map(page => page) }

pub fn Document.page_sizes(self) -> List<Int> { @pages.map(page => Int(page.size)) }

// Returns what's inside each element of this name.
fn contents(text: Str, name: Str) -> List<Text> {
  text.split_text("<{name}>").list()[1..].map(rest => copy rest.cut_text("</{name}>").0)
}

// Also expects that the labels are the only text, and that no id is used twice. So a picture reads
// the same by itself as it does in the document.
pub fn document(text: Str) -> Document {
  pages = contents(text, "section").map(page => {
    contents(page, "figure").map(figure => {
      [label] = contents(figure, "figcaption") else panic("a picture doesn't have one label")
      Figure { svg: figure.cut_text("<figcaption>").0.trim_start(), label }
    })
  })

  body = text.cut_text("</head>").1 else panic("there's no head")
  shown = body.split('<').map(tag => (tag.cut('>').1 else tag).trim()).join("")
  expect shown == pages.flat_map(page => page.map(figure => figure.label)).join("")

  all = elements(text)
  ids = all.filter_map(element => element.tag.get("id")).map(id => "{id}")
  expect all[0].tag.name == "html" and Set.of(ids).size == ids.size
  Document { options: attribute(all[0].tag, "data-options"), pages }
}
