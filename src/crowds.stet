// The radios that stand in one square, as they're added and the latest are taken away again.
import ./coverage { is_in_range }
import ./fronts { Front }
import ./geometry { Point }
import ./scenario { Positive }

// A crowd of this size or less is always searched radio by radio.
const small_crowd_size = 100

// Putting a radio in a front costs about as much as this many looks at it. So a larger crowd only
// gets fronts once it has been searched in vain this often.
const searches_before_fronts = 100

pub type Side = east | west | north | south

pub type Crowd {
  radios: List<Point> = [],
  searches_in_vain: Int = 0,
  // Each has the first radios, and gets the rest when it's asked.
  fronts: List<(Side, Front)> = [],
}

pub fn Crowd.new() -> Crowd { Crowd {} }

pub fn Crowd.push(edit self, radio: Point) { @radios.push(radio) }

pub fn Crowd.pop(edit self) {
  _ = @radios.pop()
  for edit front in @fronts { front.1.truncate(@radios.size) }
}

// Whether a radio is in range of a place that's beyond this side of the square. The range has to be
// the same each time.
pub fn Crowd.reaches(edit self, place: Point, side: Side, range: Positive) -> Bool {
  is_small = @radios.size <= small_crowd_size
  if is_small or @searches_in_vain < searches_before_fronts {
    is_reached = @radios.any(radio => is_in_range(radio, place, range))
    if not is_reached and not is_small { @searches_in_vain += 1 }
    return is_reached
  }

  if not @fronts.any(front => front.0 == side) { @fronts.push((side, Front(range))) }
  edit facing = @fronts.first_where(front => front.0 == side) else panic("it has just been made")
  edit front = facing.1
  for radio in @radios[front.size..] { front.push(side.turned_east(radio)) }
  front.reaches(side.turned_east(place))
}

// Where a point goes if the map is flipped so that this side faces east.
fn Side.turned_east(self, point: Point) -> Point {
  match self {
    :east => point
    :west => Point { x: -point.x, y: point.y }
    :north => Point { x: point.y, y: point.x }
    :south => Point { x: -point.y, y: point.x }
  }
}
