import ./sketch { sketch }

test "dots are drawn in cells, on edges and at corners" {
  expect draw(sketch("aab aab cc-").puzzle()) == """
    ┌───┬───┬───┐
    │   │   │   │
    ├───●───┼─●─┤
    │   │   │   │
    ├───┼───┼───┤
    │   ●   │ ● │
    └───┴───┴───┘

    """
}
