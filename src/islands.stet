// Which radios a chain of links joins, as radios are added and the latest are taken away again.
// It's a union-find that can be undone, which graph.UnionFind can't.
import ./coverage { is_in_range }
import ./geometry { Point }
import ./scenario { Positive }

// Each island is a tree of members, whose root is its own parent.
type Member { position: Point, parent: Size, tree_size: Int = 1 }

// Radios in one cell are all in range of each other, so a link to any of them joins them all.
type Cell = (Int, Int)

type Change = added(Point) | attached(root: Size)

pub type Islands {
  range: Positive,
  members: List<Member> = [],
  cells: Map<Cell, List<Size>> = Map(),
  history: List<Change> = [],
}

pub fn Islands.new(range: Positive) -> Islands { Islands { range } }

pub fn Islands.add(edit self, radio: Point) {
  number = @members.size
  @members.push(Member { position: radio, parent: number })
  @history.push(:added(radio))

  // Its own cell comes first, since that's usually joined to the others already.
  (column, row) = cell_of(radio, @range)
  @link(number, (column, row))
  for east in -2..=2 {
    for north in -2..=2 { @link(number, (column + east, row + north)) }
  }

  @cells.get_or_insert((column, row), []).push(number)
}

// Both radios have to have been added.
pub fn Islands.are_joined(self, a: Point, b: Point) -> Bool { @island_of(a) == @island_of(b) }

// Stands for the present state, for undo_to.
pub fn Islands.mark(self) -> Size { @history.size }

pub fn Islands.undo_to(edit self, mark: Size) {
  for change in reverse @history.split_off(mark) {
    match change {
      :added(radio) => {
        _ = @members.pop()
        _ = @cells[cell_of(radio, @range)].pop()
      }
      :attached(root) => {
        parent = replace(edit @members[root].parent, root)
        @members[parent].tree_size -= @members[root].tree_size
      }
    }
  }
}

// Joins a member's island to a cell's, if the member is in range of anyone there.
fn Islands.link(edit self, number: Size, cell: Cell) {
  others = @cells.get(cell) else return
  first = others.first() else return
  (ours, theirs) = (@root(number), @root(first))
  here = @members[number].position
  if ours != theirs and others.any(other => is_in_range(here, @members[other].position, @range)) {
    @merge(ours, theirs)
  }
}

// The smaller tree goes under the larger, which keeps them all shallow.
fn Islands.merge(edit self, a: Size, b: Size) {
  (smaller, larger) = if @members[a].tree_size <= @members[b].tree_size { (a, b) } else { (b, a) }
  @members[smaller].parent = larger
  @members[larger].tree_size += @members[smaller].tree_size
  @history.push(:attached(smaller))
}

fn Islands.island_of(self, radio: Point) -> Size { @root(@cells[cell_of(radio, @range)][0]) }

fn Islands.root(self, number: Size) -> Size {
  var at = number
  while @members[at].parent != at { at = @members[at].parent }
  at
}

fn cell_of(point: Point, range: Positive) -> Cell {
  width = range / 2 + 1
  (point.x.floor_div(width), point.y.floor_div(width))
}
