import random
import ./maps { at, squared_distance }

// The range is the longest that leaves two crowds apart, so a few more radios may join them. Each
// crowd is large enough, and searched often enough, to get its fronts.
test "two crowds are joined just when a link joins them, whichever way they face" (seed: u32) {
  var rng = random.new(seed)
  (east, north) = (1000 * rng.between(-1, 1), 1000 * rng.between(-1, 1))
  if east == 0 and north == 0 { return }

  (x, y) = (rng.between(-2000, 2000), rng.between(-2000, 2000))
  ours = List.filled_by(330, _ => at(x + rng.below(99), y + rng.below(99)))
  theirs = List.filled_by(330, _ => at(x + east + rng.below(99), y + north + rng.below(99)))
  var islands = Islands((least_squared_distance(ours[..300], theirs[..300]) - 1).isqrt())
  for i in 0..300 {
    islands.add(ours[i])
    islands.add(theirs[i])
  }

  mark = islands.mark()
  for _ in 0..30 {
    (a, b) = (rng.sample(ours[300..], 4), rng.sample(theirs[300..], 4))
    for radio in if rng.chance(0.5) { a + b } else { b + a } { islands.add(radio) }
    squared =
      min(least_squared_distance(a, theirs[..300] + b), least_squared_distance(b, ours[..300]))
    expect islands.are_joined(ours[0], theirs[0]) == (squared <= islands.range * islands.range)
    islands.undo_to(mark)
  }
}

fn least_squared_distance(ours: [Point], theirs: [Point]) -> Int {
  ours.flat_map(a => theirs.map(b => squared_distance(a, b))).min() else panic("both have radios")
}
