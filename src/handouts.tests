// These read the documents' markup. test/page_layout.py checks how a browser lays them out.
import ./model
import ./reading
import ./samples { counted_plan }
import ./series { Count }

const quarters = Layout { paper: :a4, sheets_per_page: 4 }

fn sheets_of(set: Series, layout: Layout) -> reading.Document {
  reading.document(Handouts { series: set, layout }.sheets(""))
}

fn keys_of(set: Series, layout: Layout) -> reading.Document {
  reading.document(Handouts { series: set, layout }.keys(""))
}

test "each key shows the only answer to the sheet with its label" {
  set_time_limit(120s)
  seed = each(1, u64.max_value())
  set = series.make(counted_plan(5, 4, :easy, seed, 7))
  blanks = sheets_of(set, quarters).figures()
  answers = keys_of(set, quarters).figures()
  expect blanks.size == 7 and answers.size == 7

  for at, pick in set.picks {
    for figure in [blanks[at], answers[at]] {
      expect figure.label == "{seed}-{at + 1}"
      expect reading.drawn_puzzle(figure.svg) == pick.made.puzzle
    }

    owners = reading.drawn_key(answers[at].svg).map(patch => patch.dot)
    expect model.all_answers(reading.drawn_puzzle(blanks[at].svg)) == [owners]
  }
}

test "pages are filled in turn, and none is empty" {
  set_time_limit(120s)
  cases: List<(Count, List<Int>, List<Int>)> = [
    (1, [1], [1]),
    (4, [4], [4]),
    (6, [4, 2], [6]),
    (7, [4, 3], [6, 1]),
  ]
  for (count, sheet_pages, key_pages) in cases {
    set = series.make(counted_plan(5, 5, :easy, 1, count))
    whole = Layout { paper: :letter, sheets_per_page: 1 }
    expect sheets_of(set, quarters).page_sizes() == sheet_pages
    expect sheets_of(set, whole).page_sizes() == List.filled(count, 1)
    for layout in [quarters, whole] { expect keys_of(set, layout).page_sizes() == key_pages }
  }
}

test "a key gets a page to itself if either side is over 12" {
  set_time_limit(120s)
  (width, height, pages) = each((12, 4, 1), (4, 12, 1), (13, 4, 2), (4, 13, 2))
  plan = counted_plan(width, height, :easy, 1, 2)
  expect keys_of(series.make(plan), Layout { paper: :a4, sheets_per_page: 1 }).pages.size == pages
}
