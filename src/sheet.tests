import ./sketch { sketch, sketch_region }

const puzzle = sketch("aab aab cc-").puzzle()

test "the board shows its grid and its dots, and nothing else" {
  svg = draw(puzzle, :easy, "")
  picture = svg.split_text("<svg").list()[2].cut_text("</svg>").0
  expect picture.contains("viewBox=\"0 0 300 300\"")
  expect picture.contains("M100 0V300M200 0V300M0 100H300M0 200H300")
  for (x, y) in [(100, 100), (250, 100), (100, 250), (250, 250)] {
    expect picture.contains("<circle cx='{x}' cy='{y}'")
  }

  expect picture.count("<") == 6  // the grid, the rim and four dots
}

fn without_dots(shown: Puzzle) -> Text {
  var svg = draw(shown, :easy, "")
  for dot in shown.dots {
    place = "cx='{50 * dot.x + 50}' cy='{50 * dot.y + 50}'"
    circle = "<circle {place} r='15' fill='{ink}' stroke='{ink}' stroke-width='5'/>\n"
    (before, some(after)) = svg.cut_text(circle) else panic("a dot is missing")
    svg = before + after
  }

  svg
}

test "two sheets of one size differ only in where their dots are" {
  expect without_dots(sketch("aabb- -aabb").puzzle())
    == without_dots(sketch("-aa-b aa--b").puzzle())
}

test "there's nothing to read" {
  for tag in draw(puzzle, each(Grade.all), "--seed 1").split('<') {
    expect (tag.cut('>').1 else "").is_blank()
  }
}

test "the grade is shown in stars" {
  grade = each(Grade.all)
  expect draw(puzzle, grade, "").count("58)\" fill=\"none\"") == 3 - grade.stars
}

test "the lesson shows the example's only answer" {
  solution = solver.solve(example) else panic("the example can't be solved")
  expect solution.key == sketch("aabb cabb caa-") and solution.grade != :hard
}

test "the lesson draws every border of that answer, and turns the swirl around its own dot" {
  svg = lesson().xml()
  for region in sketch("aabb cabb caa-").regions() { expect svg.contains(outline.path(region, 0)) }

  turned = svg.cut_text("rotate(180 150 150)").1 else ""
  expect turned.contains(outline.path(sketch_region("aa- -a- -aa"), 0))
}
