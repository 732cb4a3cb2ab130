import ./board { Board }
import ./sketch { sketch }

fn answers_its_own_dots(text: Str) -> Bool {
  division = sketch(text)
  is_answer(division.puzzle(), division)
}

test "symmetric regions in one piece are an answer" {
  expect answers_its_own_dots(each("a", "aa aa", "aab cab caa", "aaaaa abaca aaaaa"))
}

test "an open cell, a lopsided region or a region in two pieces is no answer" {
  expect not answers_its_own_dots(each("a.", "aa ab", "abaca"))
}

test "a region has to hold its dot" { expect not answers_its_own_dots("aaaa abca aaaa") }

test "an answer uses exactly the puzzle's dots and board" {
  division = sketch("aab")
  dots = division.puzzle().dots
  expect not is_answer(Puzzle { board: division.board, dots: dots[..1] }, division)
  expect not is_answer(
    Puzzle { board: division.board, dots: dots + [Dot { x: 0, y: 0 }] },
    division,
  )
  expect not is_answer(Puzzle { board: Board { width: 4, height: 1 }, dots }, division)
}
