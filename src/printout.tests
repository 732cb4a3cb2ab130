import ./sketch { sketch }

test "dots are drawn in cells, on edges and at corners" {
  expect draw(sketch("aab aab cc-").puzzle()) == """
    ┌───┬───┬───┐
    │   │   │   │
    ├───●───┼─●─┤
    │   │   │   │
    ├───┼───┼───┤
    │   ●   │ ● │
    └───┴───┴───┘

    """
}

test "a board that's like none of its mirror images is drawn the right way around" {
  expect draw(sketch("aabb cabb caa-").puzzle()) == """
    ┌───┬───┬───┬───┐
    │   │   │   │   │
    ├───┼───┼───●───┤
    │   │ ● │   │   │
    ├─●─┼───┼───┼───┤
    │   │   │   │ ● │
    └───┴───┴───┴───┘

    """
}
