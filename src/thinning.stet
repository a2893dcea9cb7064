// The links that a radio keeps, as it forgets one kept neighbor after another.
//
// Each link that's set aside is filed under one neighbor that blocks it, and needs no other look
// until that neighbor is forgotten.
part proofs/thinning

import ./bounds { Bounds }
import ./geometry { Point, dot, is_closer }
import ./links
import ./regions { Region }

const neighbors_per_leaf = 16

pub type Thinning {
  here: Point,
  neighbors: Region,  // Those that it has forgotten are absent.
  pub readonly kept: List<Point> = [],
  blocked_by: Map<Point, List<Point>> = Map(),
  pub readonly table: ProofOnly<List<Point>>,  // The neighbors that it began with.
}
  claim every end in @kept { @table.has(end) }
  claim every _, ends in @blocked_by {
    every end in ends { @table.has(end) }
  }

// There has to be a neighbor.
pub fn Thinning.new(here: Point, neighbors: [Point]) -> Thinning {
  claim result.table == neighbors

  var thinning = Thinning {
    here,
    neighbors: Region(neighbors, neighbors_per_leaf),
    table: proof_only(neighbors),
  }

  for end in neighbors { thinning.file(end) }
  thinning
}

// The neighbor has to be one to which a link is kept.
pub fn Thinning.forget(edit self, neighbor: Point) {
  @kept.retain(end => end != neighbor)
  @neighbors.set_present(neighbor, is_present: false)
  for end in @blocked_by.swap_remove(neighbor) else [] { @file(end) }
}

fn Thinning.file(edit self, end: Point) {
  proved require @table.has(end)

  if find_witness(@neighbors, @here, end) is some(witness) {
    @blocked_by.get_or_insert(witness, []).push(end)
  } else {
    @kept.push(end)
  }
}

// A witness that's far from `here` is likely to be forgotten late, so the search begins with those.
fn find_witness(region: Region, here: Point, end: Point) -> Point? {
  if region.sample is none or not may_block(region.bounds, here, end) { return none }
  [low, high] = region.halves
    else return region.present.first_where(witness => links.blocks(witness, here, end))

  if is_closer(low.bounds.farthest_point(here), high.bounds.farthest_point(here), here) {
    find_witness(high, here, end) else find_witness(low, here, end)
  } else {
    find_witness(low, here, end) else find_witness(high, here, end)
  }
}

// Whether a rectangle reaches into the circle that has the link as its diameter.
fn may_block(bounds: Bounds, a: Point, b: Point) -> Bool {
  claim every witness: Point {
    if bounds.has(witness) and links.blocks(witness, a, b) { result }
  } by {
    least_near_middle(a.x, b.x, bounds.low.x, bounds.high.x, witness.x)
    least_near_middle(a.y, b.y, bounds.low.y, bounds.high.y, witness.y)
  }

  // If the middle falls between two whole numbers, they're equally near it.
  middle = Point { x: (a.x + b.x) / 2, y: (a.y + b.y) / 2 }
  dot(bounds.nearest_point(middle), a, b) <= 0
}
