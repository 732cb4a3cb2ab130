// A list of seeds as it's written in an option, such as 12,3,40.

const max_seeds = 100

pub data SeedList { seeds: List<u64> } where 1 <= seeds.size <= max_seeds

pub SeedList is Shown {
  fn text(self) -> Text { @seeds.map(seed => "{seed}").join(",") }
}

pub SeedList is FromText {
  misfit = "has to be 1 to 100 seeds, each as for --seed, with commas between them and no spaces"

  fn read(text: Str) -> SeedList? {
    var seeds = List<u64>()
    for entry in text.split(',') { seeds.push(try entry.to_u64()) }
    if 1 <= seeds.size <= max_seeds { SeedList { seeds } } else { none }
  }
}
