import graph
import ./maps { at, grid, in_range }

test "a square keeps its sides and neither diagonal" {
  expect kept(at(0, 0), [at(2, 0), at(2, 2), at(0, 2)]) == [at(2, 0), at(0, 2)]
}

test "radios in a straight line keep only the next one on each side" {
  expect kept(at(0, 0), [at(-2, -2), at(-1, -1), at(3, 3), at(1, 1)]) == [at(-1, -1), at(1, 1)]
}

test "a witness just outside a huge circle doesn't count" {
  west = at(-1_000_000_000, 0)
  east = at(1_000_000_000, 0)
  expect kept(west, [east, at(1, 1_000_000_000)]).has(east)
  expect not kept(west, [east, at(0, 1_000_000_000)]).has(east)
}

test "both ends agree on a link, and nobody is cut off, on every map of a 4 by 3 grid" {
  squared_range = each(1, 2, 5, 13)
  for mask in 1..1 << 12 {
    radios = grid(4, 3, mask)
    for here in radios {
      for end in kept(here, in_range(radios, here, squared_range)) {
        expect kept(end, in_range(radios, end, squared_range)).has(here)
      }
    }

    expect graph.reachable(radios[..1], here => kept(here, in_range(radios, here, squared_range)))
      == graph.reachable(radios[..1], here => in_range(radios, here, squared_range))
  }
}
