// Finds where a loop crosses itself. Touching itself counts, and so does doubling back.
import json { Json }
import ./leg { Leg }
import ./plane { Point, offset, start }

// Two legs that meet where they shouldn't. Legs are numbered from 1.
pub data Crossing is Json { leg: Int, other_leg: Int }

// A leg as it lies on the ground.
data Line { from: Point, to: Point }

// Whether `point` is to the left of the line (-1), in line with it (0) or to its right (1).
fn Line.side_of(self, point: Point) -> Int {
  (ahead, aside) = (@to.minus(@from), point.minus(@from))
  Int((i128(ahead.north) * aside.east - i128(ahead.east) * aside.north).sign())
}

fn Line.is_reached_by(self, other: Line) -> Bool { @side_of(other.from) * @side_of(other.to) <= 0 }

fn overlap(a: Int, b: Int, c: Int, d: Int) -> Bool {
  min(a, b) <= max(c, d) and min(c, d) <= max(a, b)
}

// Whether the two have any point in common.
fn Line.meets(self, other: Line) -> Bool {
  overlap(@from.north, @to.north, other.from.north, other.to.north)
    and overlap(@from.east, @to.east, other.from.east, other.to.east)
    and @is_reached_by(other)
    and other.is_reached_by(self)
}

fn Line.is_doubled_by(self, next: Line) -> Bool {
  @side_of(next.to) == 0 and @to.minus(@from).dot(next.to.minus(next.from)) < 0
}

// A loop that's within tolerance is taken to end exactly at its start. Otherwise another leg could
// slip through the small gap there, and a figure of eight would pass.
fn lines_of(legs: [Leg], closes: Bool) -> List<Line> {
  var lines = List<Line>(), from = start
  for at, leg in legs {
    to = if closes and at == legs.size - 1 { start } else { from.plus(offset(leg)) }
    lines.push(Line { from, to })
    from = to
  }

  lines
}

// Neighbors share a corner, so they clash only if one runs back along the other. That's tested by
// bearing too, since closing the loop turns its last line a little.
fn clash(legs: [Leg], lines: [Line], i: Int, j: Int) -> Bool {
  if j == i + 1 {
    legs[i].bearing.is_opposite(legs[j].bearing) or lines[i].is_doubled_by(lines[j])
  } else if i == 0 and j == lines.size - 1 {
    legs[i].bearing.is_opposite(legs[j].bearing) and lines[j].to == lines[i].from
  } else {
    lines[i].meets(lines[j])
  }
}

fn first_clash(legs: [Leg], lines: [Line]) -> Crossing? {
  require lines.size == legs.size
  claim if result is none {
    every j in 1..lines.size {
      every i in 0..j { not clash(legs, lines, i, j) }
    }
  }

  claim if result is some(found) {
    1 <= found.leg < found.other_leg <= lines.size
      and clash(legs, lines, found.leg - 1, found.other_leg - 1)
  }

  for j in 1..lines.size {
    for i in 0..j {
      if clash(legs, lines, i, j) { return Crossing { leg: i + 1, other_leg: j + 1 } }
    }
  }

  none
}

// Returns the first crossing that the crew would have walked into.
pub fn find(legs: [Leg], closes: Bool) -> Crossing? { first_clash(legs, lines_of(legs, closes)) }
