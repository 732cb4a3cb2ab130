import random
import ./board { Board }
import ./growth
import ./reading
import ./samples { made_on }
import ./sketch { sketch, sketch_region }

const key = sketch("aabb cabb caa-")

test "each region is drawn once, with its own border, hue and dot" {
  svg = draw(key, :easy, "")
  hues = palette.paint(key)
  expect svg.count("<clipPath") == 4 and svg.count("<circle") == 4
  for region in key.regions() {
    (x, y) = drawing.center(region.dot)
    expect svg.count("d=\"{outline.path(region, 42)}\" fill=\"{hues[region.dot].main}\"") == 1
    expect svg.contains("<circle cx='{x}' cy='{y}'")
  }
}

fn expect_reads_back(division: Division) {
  svg = draw(division, :easy, "")
  expect reading.drawn_puzzle(svg) == division.puzzle()

  patches = reading.drawn_key(svg)
  for at, cell in division.board.cells() {
    expect division.owner(cell) == patches[at].dot
    for next in cell.neighbors().filter(other => division.board.has(other)) {
      beside = patches[division.board.index(next)]
      expect (beside.fill == patches[at].fill) == (beside.dot == patches[at].dot)
    }
  }
}

test "a region that surrounds others, or meets itself at a corner, doesn't cover them" {
  expect_reads_back(sketch(each("aaaaa a-a-a aaaaa", "aa--- a-aaa aaa-a ---aa", "a")))
}

test "a grown board reads back, with a change of color at every border" {
  var rng = random.new(each(0..3))
  (width, height) = each((13, 4), (4, 13))
  expect_reads_back(growth.grow(Board { width, height }, edit rng))
}

type SmallSide = Int where 1 <= it <= 7

// Keeping every change gives odder shapes than growth would choose.
test "any division reads back" (width: SmallSide, height: SmallSide, seed: u32) {
  board = Board { width, height }
  var rng = random.new(seed), division = Division(board)
  for cell in board.cells() { division.assign(cell, cell.middle()) }
  for cell in board.cells() {
    _ = growth.stir(edit division, cell, Int.max_value(), edit rng)
  }

  expect_reads_back(division)
}

// Each storm has three pairs of bands.
fn expect_spin(svg: Str, region: Region, spin: Int) {
  expect reading.cloud_spins(svg, region.dot) == List.filled(6, spin)
}

// An arm that goes up and then right curls clockwise, which is 1. Its mirror image is -1.
test "the clouds spiral the way that the arms curl" {
  (rows, spin) = each(
    ("-aa -a- aa-", 1),
    ("aa- -a- -aa", -1),
    ("a-aaa a-a-a aaa-a", 1),
    ("aaa-a a-a-a a-aaa", -1),
  )
  expect_spin(draw(sketch(rows), :easy, ""), sketch_region(rows), spin)
}

test "each storm on a made key spirals its own region's way" {
  made = made_on(7, 7, :medium, 1)
  svg = draw(made.key, :medium, "")
  for spin in [1, -1] {
    regions = made.key.regions().filter(region => shape.curl(region).sign() == spin)
    expect not regions.is_empty()
    for region in regions { expect_spin(svg, region, spin) }
  }
}

test "a key's number goes on every id and every link to one, and changes nothing else" {
  alone = page(key, :easy).svg().xml()
  expect page(key, :easy, 7).svg().xml()
    == alone.replace(" id=\"", " id=\"key7-").replace("url(#", "url(#key7-")
}

test "there's nothing to read" {
  for tag in draw(key, :hard, "--seed 1").split('<') { expect (tag.cut('>').1 else "").is_blank() }
}
