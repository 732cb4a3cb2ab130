import ./sketch { sketch }

const key = sketch("aabb cabb caa-")

test "each region is drawn once, with its own border, hue and dot" {
  svg = draw(key, :easy)
  hues = palette.paint(key)
  expect svg.count("<clipPath") == 4 and svg.count("<circle") == 4
  for region in key.regions() {
    (x, y) = drawing.center(region.dot)
    expect svg.count("d=\"{outline.path(region, 42)}\" fill=\"{hues[region.dot].main}\"") == 1
    expect svg.contains("<circle cx='{x}' cy='{y}'")
  }
}

test "there's nothing to read" {
  for tag in draw(key, :hard).split('<') { expect (tag.cut('>').1 else "").is_blank() }
}
