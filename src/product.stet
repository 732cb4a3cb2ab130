// What a run has made, and all that's shown of it.
import ./board { Board }
import ./handouts { Handouts, Layout }
import ./printout
import ./series { Pick, Plan }
import ./sheet
import ./solver { Grade }
import ./storms

pub type Product = single(Pick) | set(Handouts)

// A recipe is the line of options that makes the same puzzle, and the same pictures, again.
pub fn puzzle_recipe(board: Board, grade: Grade, seed: u64) -> Text {
  "--width {board.width} --height {board.height} --grade {grade.name} --seed {seed}"
}

// A set's recipe makes the same documents again.
pub fn set_recipe(plan: Plan, layout: Layout) -> Text {
  seeds = match plan.seeds {
    :successive(first, count) => "--seed {first} --count {count}"
    :listed(list) => "--seeds {list}"
  }

  "--width {plan.board.width} --height {plan.board.height} --grade {plan.grading.name}"
    + " {seeds} --paper {layout.paper.name} --per-page {layout.sheets_per_page}"
}

fn own_recipe(pick: Pick) -> Text {
  puzzle_recipe(pick.made.puzzle.board, pick.made.grade, pick.seed)
}

pub fn Product.recipe(self) -> Text {
  match self {
    :single(pick) => own_recipe(pick)
    :set(set) => set_recipe(set.series.plan, set.layout)
  }
}

// Returns the file for --sheet.
pub fn Product.sheet(self) -> Text {
  match self {
    :single(pick) => sheet.draw(pick.made.puzzle, pick.made.grade, @recipe())
    :set(set) => set.sheets(@recipe())
  }
}

// Returns the file for --key.
pub fn Product.key(self) -> Text {
  match self {
    :single(pick) => storms.draw(pick.made.key, pick.made.grade, @recipe())
    :set(set) => set.keys(@recipe())
  }
}

// Returns the dots for a terminal. In a set, each puzzle comes after its number and its own recipe.
pub fn Product.printout(self) -> Text {
  match self {
    :single(pick) => printout.draw(pick.made.puzzle)
    :set(set) => {
      var entries = List<Text>()
      for at, pick in set.series.picks {
        entries.push("{at + 1}: {own_recipe(pick)}\n{printout.draw(pick.made.puzzle)}")
      }

      entries.join("\n")
    }
  }
}
