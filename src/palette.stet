// Gives each region one of a giant planet's colors, so that no two neighbors have the same one.
import ./board { Dot }
import ./division { Division }

pub table Hue | dark: Str | main: Str | light: Str {
  red_spot    | "#7d2217" | "#c2452a" | "#f29a6b"
  ammonia     | "#c2a67c" | "#efdfbd" | "#fffaf0"
  polar       | "#243f66" | "#4c76a3" | "#a9cbe3"
  ochre       | "#a8691a" | "#e0a53e" | "#fbe19a"
  belt        | "#47281b" | "#7f5034" | "#c79a72"
  salmon      | "#b55f45" | "#ea9a78" | "#ffd9bf"
  haze        | "#4d7c80" | "#8db7b2" | "#dcefe4"
  dusk        | "#4d3152" | "#86607f" | "#d0aebf"
}

// Returns the regions that each region shares a side with.
fn borders(division: Division) -> Map<Dot, Set<Dot>> {
  Map.of(division.regions(), region => {
    var others = Set<Dot>()
    for cell, _ in region.steps {
      others.extend(cell.neighbors().filter_map(next => division.owner(next)))
    }

    (region.dot, others.filter(other => other != region.dot))
  })
}

// Any flat map has a region with at most five neighbors. Setting that one aside to be painted after
// the others, over and over, gives an order in which six hues would be enough.
fn painting_order(take unplaced: Map<Dot, Set<Dot>>) -> List<Dot> {
  var order = List<Dot>()
  while unplaced.keys().min_by(dot => unplaced[dot].size) is some(dot) {
    for other in unplaced[dot].keys() { _ = unplaced[other].swap_remove(dot) }
    unplaced.swap_remove(dot)
    order.push(dot)
  }

  order.reversed()
}

pub fn paint(division: Division) -> Map<Dot, Hue> {
  neighbors = borders(division)
  var hues = Map<Dot, Hue>(), covered = List.filled(Hue.all.size, 0)
  for dot in painting_order(copy neighbors) {
    free = Hue.all.filter(hue => not neighbors[dot].any(other => hues.get(other) == hue))
    hue = free.min_by(each_hue => covered[Int(each_hue)]) else panic("six hues are enough")
    hues[dot] = hue
    covered[Int(hue)] += division.reach(dot).steps.size
  }

  hues
}
