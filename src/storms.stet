// Draws the key, in which each region is a storm on a giant planet.
import markup
import math { pi }
import ./division { Division, Region }
import ./drawing { Page, unit }
import ./outline
import ./palette { Hue }
import ./shape
import ./solver { Grade }

const night = "#171226"
const starlight = "#f7ecd4"

fn id(name: Str, number: Int?) -> Text {
  if number is some(n) { "key{n}-{name}" } else { name }
}

// Roughens the clouds. A viewer with no filters shows them smooth.
fn wind(number: Int?) -> Html {
  """
    <filter id="{id("wind", number)}" x="-10%" y="-10%" width="120%" height="120%">
    <feTurbulence type="fractalNoise" baseFrequency="0.016" numOctaves="3"/>
    <feDisplacementMap in="SourceGraphic" scale="24" xChannelSelector="R" yChannelSelector="G"/>
    </filter>
    """
}

// Returns a pair of opposite cloud bands that wind out from the origin and thin toward both ends.
// They turn clockwise if `spin` is 1, and the other way if it's -1.
fn spiral(phase: F64, spin: F64, length: F64, width: F64) -> Text {
  steps = 40
  var text = ""
  for half_turn in [0.0, pi] {
    text.add("M")
    for step in 0..2 * steps {
      along = F64(min(step, 2 * steps - step)) / F64(steps)  // out along one side, and back
      radius = length * along
      spread = if step > steps { width * (pi * along).sin().sqrt() } else { 0.0 }
      angle = half_turn + phase + spin * (2.8 * (1.0 + radius / 22.0).ln() + spread)
      text.add("{(radius * angle.cos()).to_fixed(1)} {(radius * angle.sin()).to_fixed(1)} ")
    }

    text.add("Z")
  }

  text
}

// Returns the distance from the dot to the middle of the region's farthest cell.
fn extent(region: Region) -> F64 {
  (x, y) = drawing.center(region.dot)
  var farthest = 0
  for cell, _ in region.steps {
    (cell_x, cell_y) = drawing.center(cell.middle())
    farthest = max(farthest, (cell_x - x).pow(2) + (cell_y - y).pow(2))
  }

  F64(farthest).sqrt()
}

// Streams run along the region's border, and bands spiral out of its eye the way that its arms
// curl. They're cut to the region's shape, so the border stays exact.
fn storm(region: Region, hue: Hue, number: Int?) -> Html {
  (x, y) = drawing.center(region.dot)
  border = outline.path(region, 42)
  spin = if shape.curl(region) < 0 { -1.0 } else { 1.0 }
  length = extent(region) + 0.7 * F64(unit)

  var clouds = List<Html>()
  for (color, width) in [
    (hue.light, 84),
    (hue.main, 70),
    (hue.light, 52),
    (hue.main, 45),
    (hue.dark, 22),
  ] {
    clouds.push(
      "<path d='{border}' fill='none' stroke='{color}' stroke-width='{width}' opacity='0.6'/>\n"
    )
  }

  for (color, phase, width) in [
    (hue.light, 0.0, 0.75),
    (hue.dark, 1.3, 0.5),
    (hue.light, 2.3, 0.2),
  ] {
    bands = spiral(phase, spin, length, width)
    clouds.push("<path transform='translate({x} {y})' d='{bands}' fill='{color}' opacity='0.5'/>\n")
  }

  // Html doesn't let text choose what a link leads to, so these can't call `id`.
  clipped: Html = match number {
    none => """
      <g clip-path="url(#storm{x}-{y})"><g filter="url(#wind)">{clouds}</g></g>
      """
    some(n) => """
      <g clip-path="url(#key{n}-storm{x}-{y})"><g filter="url(#key{n}-wind)">{clouds}</g></g>
      """
  }

  """
    <clipPath id="{id("storm{x}-{y}", number)}"><path d="{border}"/></clipPath>
    <path d="{border}" fill="{hue.main}"/>
    {clipped}
    <path d="{border}" fill="none" stroke="{night}" stroke-width="6"/>

    """
}

// Keys that share a document each need their own `number`. Otherwise a storm is cut to the shape
// of another key's, if their dots are in the same place.
pub fn page(key: Division, grade: Grade, number: Int? = none) -> Page {
  hues = palette.paint(key)
  storms = key.regions().map(region => storm(region, hues[region.dot], number))
  Page {
    board: key.board,
    grade,
    ink: starlight,
    background: "<rect width='100%' height='100%' fill='{night}'/>{wind(number)}",
    picture: """
      {storms}<g opacity="0.2">{drawing.grid(key.board, night)}</g>
      {drawing.dots(key.puzzle(), night, starlight)}
      """,
  }
}

// Returns a whole SVG file.
pub fn draw(key: Division, grade: Grade, recipe: Str) -> Text { page(key, grade).svg(recipe).xml() }
