// The area that a loop encloses, and the one that a description states.
import ./crossing { corner, lines_of }
import ./leg { Curve, Leg, Legs }
import ./plane { grains_per_thousandth, grains_per_unit }

// In the square of the survey's unit.
pub type Area = Decimal(2)

const square_grains_per_hundredth = i128(grains_per_unit) * grains_per_unit / 100

// Twice the area between a curve and its chord, in square grains. That's radius² × (A − sin A).
fn twice_segment(curve: Curve) -> i128 {
  angle = curve.angle()
  excess = F64(curve.radius) * (angle - angle.sin()) * F64(grains_per_unit)
  grains = excess.round().to_int() else panic("it's less than twice the arc")
  i128(curve.radius.units) * grains_per_thousandth * grains
}

// Twice the area that a line from the start sweeps clockwise, as it follows the first `count` legs.
spec fn twice_swept(legs: [Leg], count: Int) -> Int {
  if count <= 0 or count > legs.size { return 0 }

  (from, to) = (corner(legs, count - 1, true), corner(legs, count, true))
  to_chord = twice_swept(legs, count - 1) + from.north * to.east - from.east * to.north
  curve = legs[count - 1].curve else return to_chord
  if curve.turn is :right {
    to_chord + twice_segment(curve)
  } else {
    to_chord - twice_segment(curve)
  }
}

// The area within a loop that closes, with its last leg drawn to the start.
pub fn of(legs: Legs) -> Area {
  claim result >= 0

  // It's rounded half up. A hundredth of a square unit is 10^22 square grains.
  spec hundredth = 100_000_000_000 * 100_000_000_000
  claim (2 * result.units - 1) * hundredth
    <= twice_swept(legs, legs.size).abs()
    < (2 * result.units + 1) * hundredth

  // This is above 0 if the loop goes clockwise, and a curve to the right then bulges out.
  var twice: i128 = 0
  for at, line in lines_of(legs, closes: true) {
    invariant twice == twice_swept(legs, at)

    twice += line.from.cross(line.to)
    if legs[at].curve is some(curve) {
      twice += if curve.turn is :right { twice_segment(curve) } else { -twice_segment(curve) }
    }
  }

  hundredths = twice.abs().div_round(2 * square_grains_per_hundredth, :half_up) else never
  Area.units(Int(hundredths))
}

// `size` is in the square of the survey's unit.
pub table AreaUnit | size: Int {
  square_feet      | 1
  acres            | 43_560
  square_meters    | 1
  hectares         | 10_000
}

// An area in the unit that a description chose.
pub type Figure = Decimal(4)
pub type Places = Int where 0 <= it <= 4

// `places` counts final zeros, so 0.2840 is held to more than 0.284 is.
pub data StatedArea { figure: Figure, places: Places, unit: AreaUnit }

// Whether `figure` has no more places than were written, and is within half of the last one of the
// area. A tie goes to the larger figure.
pub spec fn StatedArea.rounds_to(self, area: Area, figure: Figure) -> Bool {
  step = [10_000, 1_000, 100, 10, 1][@places]
  figure.units % step == 0
    and (2 * figure.units - step) * @unit.size
      <= 200 * area.units
      < (2 * figure.units + step) * @unit.size
}

// What the figure should be for that area, in this unit and to this many places.
pub fn StatedArea.figure_for(self, area: Area) -> Figure {
  claim if area >= 0 {
    @rounds_to(area, result) and @rounds_to(area, @figure) == (result == @figure)
  }

  Figure.units(area.units * 100).div_to_places(@unit.size, @places, :half_up)
    else panic("a loop's area is far from the largest figure")
}
