// Which radios a chain of links joins, as radios are added and the latest are taken away again.
// It's a union-find that can be undone, which graph.UnionFind can't.
import ./bounds { Bounds }
import ./coverage { is_in_range }
import ./geometry { Point }
import ./scenario { Positive }

// A square so small that its radios are all in range of each other, and so large that no link
// reaches past the second one over.
type Cell = (Int, Int)

// The radios of one cell. Each island is a tree of groups, whose root is its own parent and has the
// island's bounds.
type Group { radios: List<Point> = [], parent: Size, tree_size: Int = 1, bounds: Bounds }

type Change =
  | opened(Cell)
  | added_to(group: Size)
  | attached(root: Size)
  | widened(root: Size, before: Bounds)

pub type Islands {
  pub readonly range: Positive,
  groups: List<Group> = [],
  group_in: Map<Cell, Size> = Map(),
  history: List<Change> = [],
}

pub fn Islands.new(range: Positive) -> Islands { Islands { range } }

pub fn Islands.add(edit self, radio: Point) {
  cell = @cell_of(radio)
  ours = @group_in.get(cell) else @open(cell, radio)
  @groups[ours].radios.push(radio)
  @history.push(:added_to(ours))
  @widen(@root(ours), Bounds(radio))

  for east in -2..=2 {
    for north in -2..=2 {
      theirs = @group_in.get((cell.0 + east, cell.1 + north)) else continue
      (a, b) = (@root(ours), @root(theirs))
      if a != b and @groups[theirs].radios.any(other => is_in_range(radio, other, @range)) {
        @merge(a, b)
      }
    }
  }
}

// Both radios have to have been added.
pub fn Islands.are_joined(self, a: Point, b: Point) -> Bool {
  @root(@group_in[@cell_of(a)]) == @root(@group_in[@cell_of(b)])
}

// The bounds of the island that a radio was added to.
pub fn Islands.bounds(self, radio: Point) -> Bounds {
  @groups[@root(@group_in[@cell_of(radio)])].bounds
}

// Stands for the present state, for undo_to.
pub fn Islands.mark(self) -> Size { @history.size }

pub fn Islands.undo_to(edit self, mark: Size) {
  for change in reverse @history.split_off(mark) {
    match change {
      :opened(cell) => {
        _ = @groups.pop()
        _ = @group_in.swap_remove(cell)
      }
      :added_to(group) => _ = @groups[group].radios.pop()
      :attached(root) => {
        parent = replace(edit @groups[root].parent, root)
        @groups[parent].tree_size -= @groups[root].tree_size
      }
      :widened(root, before) => @groups[root].bounds = before
    }
  }
}

fn Islands.open(edit self, cell: Cell, radio: Point) -> Size {
  group = @groups.size
  @groups.push(Group { parent: group, bounds: Bounds(radio) })
  @group_in[cell] = group
  @history.push(:opened(cell))
  group
}

// The smaller tree goes under the larger, which keeps them all shallow.
fn Islands.merge(edit self, a: Size, b: Size) {
  (smaller, larger) = if @groups[a].tree_size <= @groups[b].tree_size { (a, b) } else { (b, a) }
  @groups[smaller].parent = larger
  @groups[larger].tree_size += @groups[smaller].tree_size
  @history.push(:attached(smaller))
  @widen(larger, @groups[smaller].bounds)
}

fn Islands.widen(edit self, root: Size, added: Bounds) {
  before = @groups[root].bounds
  @groups[root].bounds = before.joined(added)
  if @groups[root].bounds != before { @history.push(:widened(root, before)) }
}

fn Islands.root(self, group: Size) -> Size {
  var at = group
  while @groups[at].parent != at { at = @groups[at].parent }
  at
}

fn Islands.cell_of(self, point: Point) -> Cell {
  width = @range / 2 + 1
  (point.x.floor_div(width), point.y.floor_div(width))
}
