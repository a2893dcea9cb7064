import ./maps { at, grid, in_range }

test "the squares find just what a look at every radio finds" {
  range = each(1..=6)
  radios = grid(7, 7, (1 << 49) - 1).map(point => at(2 * point.x - 7, point.y - 3))
  coverage = Coverage.new(radios, range)
  for here in radios {
    found = coverage.around(here).sorted_by(point => (point.y, point.x))
    expect found == in_range(radios, here, range * range)
  }
}

test "the largest range reaches across the map" {
  corners = [at(-1_000_000_000, -1_000_000_000), at(1_000_000_000, 1_000_000_000)]
  expect Coverage.new(corners, Int.max_value()).around(corners[0]) == [corners[1]]
  expect Coverage.new(corners, 2_828_427_125).around(corners[0]) == [corners[1]]
  expect Coverage.new(corners, 2_828_427_124).around(corners[0]).is_empty()
}
