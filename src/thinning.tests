import random
import ./draws { spot }
import ./maps { at, squared_distance }

// The larger scale stretches the map to the limits of the coordinates. A hole around the radio
// makes it keep many links.
test "keeps what a fresh look at the table would, whichever kept neighbors are forgotten" (
  seed: u32,
  is_huge: Bool,
) {
  var rng = random.new(seed), table = List<Point>()
  scale = if is_huge { 111_111_111 } else { 1 }
  (here, hole) = (spot(edit rng, 9), rng.below(60))
  for _ in 0..rng.between(1, 200) {
    other = spot(edit rng, 9)
    if squared_distance(here, other) > hole {
      table.push_unique(at(other.x * scale, other.y * scale))
    }
  }

  if table.is_empty() { return }
  center = at(here.x * scale, here.y * scale)
  var thinning = Thinning(center, table)
  loop {
    expect thinning.kept.sorted_by(end => (end.x, end.y))
      == links.kept(center, table).sorted_by(end => (end.x, end.y))
    neighbor = rng.choice(thinning.kept) else return
    table.retain(other => other != neighbor)
    thinning.forget(neighbor)
  }
}
