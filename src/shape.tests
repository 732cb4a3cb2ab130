import ./sketch { sketch, sketch_region }

test "single cells and rectangles are plain" {
  expect is_plain(sketch_region(each("a", "aa", "a a a", "---- -aaa -aaa")))
}

test "zigzags, crosses and rings aren't plain" {
  expect not is_plain(sketch_region(each("aa- -aa", "-a- aaa -a-", "aaaaa a-a-a aaaaa")))
}

test "a board is mostly plain by its count of regions" {
  expect is_mostly_plain(sketch("aab cab caa"))  // The swirl covers five cells of nine.
}

// Four zigzags and two single cells.
const swirls = "aabbccdd- -aabbccdd"

test "a board is mostly plain by its area" {
  expect is_mostly_plain(sketch("{swirls} eeeeeeeee eeeeeeeee"))
  expect not is_mostly_plain(sketch("{swirls} eeeeeeeee"))
}

test "exactly half of the regions isn't most" { expect not is_mostly_plain(sketch("aabb- -aabb")) }

test "longer arms curl more, and a mirror image curls the other way" {
  expect curl(sketch_region("-aa -a- aa-")) == 6
  expect curl(sketch_region("aa- -a- -aa")) == -6
  expect curl(sketch_region("a-aaa a-a-a aaa-a")) == 16
}

test "a hooked arm curls more than a straight one of the same length" {
  expect curl(sketch_region("--aaa --a-a --a-- a-a-- aaa--"))
    > curl(sketch_region("---aaaa ---a--- ---a--- ---a--- aaaa---"))
}

test "a shape that's its own mirror image doesn't curl" {
  expect curl(sketch_region(each("a", "aaa aaa", "-a- aaa -a-", "a-a aaa a-a", "aa- aaa -aa"))) == 0
}

expect blocks(sketch_region("aaa aaa")) == 2 and blocks(sketch_region("aa- -aa")) == 0
