// The eight ways to turn and flip a page, and how a chain of them reduces to one.

// Each one reverses some of the source's axes, and then may swap the two. x runs to the right and y
// runs down, so `turn_right` is clockwise. `transpose` flips about the diagonal that starts at the
// top left, and `transverse` about the other one.
pub table Orientation | reverses_x: Bool | reverses_y: Bool | swaps_axes: Bool {
  upright             | false            | false            | false
  turn_right          | false            | true             | true
  half_turn           | true             | true             | false
  turn_left           | true             | false            | true
  flip_left_right     | true             | false            | false
  flip_top_bottom     | false            | true             | false
  transpose           | false            | false            | true
  transverse          | true             | true             | true
}

table from_parts(reverses_x: Bool, reverses_y: Bool, swaps_axes: Bool) -> Orientation {
  false | false | false => :upright
  false | true  | true  => :turn_right
  true  | true  | false => :half_turn
  true  | false | true  => :turn_left
  true  | false | false => :flip_left_right
  false | true  | false => :flip_top_bottom
  false | false | true  => :transpose
  true  | true  | true  => :transverse
}

// Returns the one operation that has the effect of this one followed by `next`.
pub fn Orientation.then(self, next: Orientation) -> Orientation {
  claim every place: Place { moved(place, result) == moved(moved(place, self), next) }

  // After a swap, what `next` calls x is the source's y.
  from_parts(
    @reverses_x != if @swaps_axes { next.reverses_y } else { next.reverses_x },
    @reverses_y != if @swaps_axes { next.reverses_x } else { next.reverses_y },
    @swaps_axes != next.swaps_axes,
  )
}

// Returns the one operation that has the effect of all the steps, in order.
pub fn Orientation.of_chain(steps: [Orientation]) -> Orientation {
  claim every place: Place { moved(place, result) == moved_by_each(place, steps) }

  var total = Orientation.upright
  for step in steps { total = total.then(step) }

  total
}

// Returns the operation that undoes this one.
pub fn Orientation.inverse(self) -> Orientation {
  claim every place: Place { moved(moved(place, self), result) == place }

  if @swaps_axes { from_parts(@reverses_y, @reverses_x, true) } else { self }
}

pub proof fn four_quarter_turns_change_nothing(start: Orientation, turn: Orientation) {
  require turn is :turn_right | :turn_left

  claim start.then(turn).then(turn).then(turn).then(turn) == start
}

// A dot's position, and the size of the page that it's on.
pub spec data Place { x: Int, y: Int, width: Int, height: Int }

// Where an operation takes a dot. This defines each name without the table's columns, so that the
// claims check those too.
pub spec fn moved(place: Place, orientation: Orientation) -> Place {
  Place { x, y, width, height } = place
  (from_right, from_bottom) = (width - 1 - x, height - 1 - y)
  match orientation {
    :upright => place
    :half_turn => Place { x: from_right, y: from_bottom, width, height }
    :flip_left_right => Place { x: from_right, y, width, height }
    :flip_top_bottom => Place { x, y: from_bottom, width, height }
    :turn_right => Place { x: from_bottom, y: x, width: height, height: width }
    :turn_left => Place { x: y, y: from_right, width: height, height: width }
    :transpose => Place { x: y, y: x, width: height, height: width }
    :transverse => Place { x: from_bottom, y: from_right, width: height, height: width }
  }
}

spec fn moved_by_each(place: Place, steps: [Orientation]) -> Place {
  last = steps.last() else return place
  moved(moved_by_each(place, steps[..steps.size - 1]), last)
}
