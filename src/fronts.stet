// Says whether any of some radios is in range of a place that's east of them all, by a look at no
// more than 31 of them, however they stand.
//
// At each y, only the radio whose range reaches farthest east matters. Of two radios, the one that
// loses at some y can only win on its own side of that y. So they're kept in a search tree over y,
// where each node holds its winner and passes the loser down. It's known as a Li Chao tree.
import ./coverage { is_in_range }
import ./geometry { Coordinate, Point, max_coordinate }

// At any greater range, no two places on the map are out of range.
pub type Range = Int where 1 <= it <= 3 * max_coordinate

// The node at `y` held `was` until a radio was pushed, when the front had this size.
type Change { size: Size, y: Int, was: Point? }

pub type Front {
  range: Range,
  pub readonly size: Size = 0,
  winners: Map<Int, Point> = Map(),  // A node is known by the y in the middle of its span.
  history: List<Change> = [],
}

pub fn Front.new(range: Range) -> Front { Front { range } }

pub fn Front.push(edit self, radio: Point) {
  var low = -max_coordinate, high = max_coordinate, loser = radio
  while low <= high {
    y = (low + high).floor_div(2)
    was = @winners.get(y)
    winner = if was is some(held) and outreaches(held, loser, y, @range) { held } else { loser }
    if was != winner {
      @history.push(Change { size: @size, y, was })
      @winners[y] = winner
      loser = was else break
    }

    if loser.y == winner.y { break }
    if loser.y < winner.y { high = y - 1 } else { low = y + 1 }
  }

  @size += 1
}

// Takes away the latest radios, until at most this many are left.
pub fn Front.truncate(edit self, size: Size) {
  while @history.last() is some(change) and change.size >= size {
    if change.was is some(radio) {
      @winners[change.y] = radio
    } else {
      _ = @winners.swap_remove(change.y)
    }

    _ = @history.pop()
  }

  @size = min(@size, size)
}

// The place has to be east of every radio.
pub fn Front.reaches(self, place: Point) -> Bool {
  var low = -max_coordinate, high = max_coordinate
  while low <= high {
    y = (low + high).floor_div(2)
    winner = @winners.get(y) else return false
    if is_in_range(winner, place, @range) { return true }
    if place.y < y { high = y - 1 } else { low = y + 1 }
  }

  false
}

// Whether a's range reaches farther east than b's at this y. A tie may go either way. If either
// doesn't get to y at all, the one that comes nearer wins.
fn outreaches(a: Point, b: Point, y: Coordinate, range: Range) -> Bool {
  if a.y == b.y { return a.x >= b.x }

  // Each reaches east of itself by the square root of its room.
  a_room = i128(range) * range - (a.y - y) * (a.y - y)
  b_room = i128(range) * range - (b.y - y) * (b.y - y)
  if a_room < 0 or b_room < 0 { return a_room >= b_room }
  if a.x >= b.x {
    keeps_lead(a.x - b.x, a_room, b_room)
  } else {
    not keeps_lead(b.x - a.x, b_room, a_room)
  }
}

// Whether lead + sqrt(ours) >= sqrt(theirs), exactly. None of them is negative.
fn keeps_lead(lead: Int, ours: i128, theirs: i128) -> Bool {
  shortfall = theirs - ours - lead * lead
  shortfall <= 0 or shortfall * shortfall <= 4 * ours * lead * lead
}
