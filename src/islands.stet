// Which radios a chain of links joins, as radios are added and the latest are taken away again.
// It's a union-find that can be undone, which graph.UnionFind can't.
import ./bounds { Bounds }
import ./crowds { Crowd, Side }
import ./geometry { Point }
import ./scenario { Positive }

// A square so small that its radios are all in range of each other, and so large that no link
// reaches past the second one over.
type Cell = (Int, Int)

// The radios of one cell. Each island is a tree of groups, whose root is its own parent.
type Group { radios: Crowd = Crowd(), parent: Size, tree_size: Int = 1 }

type Change = opened(Cell) | added_to(group: Size) | attached(root: Size, parent_bounds: Bounds)

pub type Islands {
  pub readonly range: Positive,
  groups: List<Group> = [],
  bounds: List<Bounds> = [],  // For each group, around the first radio of each cell in its tree.
  group_in: Map<Cell, Size> = Map(),
  history: List<Change> = [],
}

pub fn Islands.new(range: Positive) -> Islands { Islands { range } }

pub fn Islands.add(edit self, radio: Point) {
  cell = @cell_of(radio)
  ours = @group_in.get(cell) else @open(cell, radio)
  @groups[ours].radios.push(radio)
  @history.push(:added_to(ours))

  for east in -2..=2 {
    for north in -2..=2 {
      theirs = @group_in.get((cell.0 + east, cell.1 + north)) else continue
      (a, b) = (@root(ours), @root(theirs))
      if a != b and @groups[theirs].radios.reaches(radio, facing_side(east, north), @range) {
        @merge(a, b)
      }
    }
  }
}

// The side of another cell that faces ours, given how far east and north of ours it is.
fn facing_side(east: Int, north: Int) -> Side {
  if east < 0 { :east } else if east > 0 { :west } else if north < 0 { :north } else { :south }
}

// Both radios have to have been added.
pub fn Islands.are_joined(self, a: Point, b: Point) -> Bool { @island_of(a) == @island_of(b) }

// A number for the island of a radio that has been added. It's good until the next change.
pub fn Islands.island_of(self, radio: Point) -> Size { @root(@group_in[@cell_of(radio)]) }

// If this is false, the island has no radio in the area.
pub fn Islands.may_enter(self, island: Size, area: Bounds) -> Bool {
  @bounds[island].separation(area) <= @range
}

// Stands for the present state, for undo_to.
pub fn Islands.mark(self) -> Size { @history.size }

pub fn Islands.undo_to(edit self, mark: Size) {
  for change in reverse @history.split_off(mark) {
    match change {
      :opened(cell) => {
        _ = @groups.pop()
        _ = @bounds.pop()
        _ = @group_in.swap_remove(cell)
      }
      :added_to(group) => @groups[group].radios.pop()
      :attached(root, parent_bounds) => {
        parent = replace(edit @groups[root].parent, root)
        @groups[parent].tree_size -= @groups[root].tree_size
        @bounds[parent] = parent_bounds
      }
    }
  }
}

fn Islands.open(edit self, cell: Cell, radio: Point) -> Size {
  group = @groups.size
  @groups.push(Group { parent: group })
  @bounds.push(Bounds(radio))
  @group_in[cell] = group
  @history.push(:opened(cell))
  group
}

// The smaller tree goes under the larger, which keeps them all shallow.
fn Islands.merge(edit self, a: Size, b: Size) {
  (smaller, larger) = if @groups[a].tree_size <= @groups[b].tree_size { (a, b) } else { (b, a) }
  @groups[smaller].parent = larger
  @groups[larger].tree_size += @groups[smaller].tree_size
  @history.push(:attached(smaller, @bounds[larger]))
  @bounds[larger] = @bounds[larger].joined(@bounds[smaller])
}

fn Islands.root(self, group: Size) -> Size {
  var at = group
  while @groups[at].parent != at { at = @groups[at].parent }
  at
}

fn Islands.cell_of(self, point: Point) -> Cell {
  width = @range / 2 + 1
  (point.x.floor_div(width), point.y.floor_div(width))
}
