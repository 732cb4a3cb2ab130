// Makes the puzzles and the plans that tests start from.
import ./board { Board, Side }
import ./maker { Made }
import ./seed_list { SeedList }
import ./series { Count, Grading, Plan }
import ./solver { Grade }

pub fn made_on(width: Side, height: Side, grade: Grade, seed: u64) -> Made {
  maker.make(Board { width, height }, grade, seed) else panic("the search gave up")
}

pub fn counted_plan(width: Side, height: Side, grading: Grading, seed: u64, count: Count) -> Plan {
  Plan { board: Board { width, height }, grading, seeds: :successive(seed, count) }
}

pub fn listed_plan(width: Side, height: Side, grading: Grading, seeds: [u64]) -> Plan {
  Plan { board: Board { width, height }, grading, seeds: :listed(SeedList { seeds }) }
}
