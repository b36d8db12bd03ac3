// The area that a loop encloses, and the one that a description states.
import ./leg { Curve, Legs }
import ./plane { grains_per_thousandth, grains_per_unit, offset, start }

// In the square of the survey's unit.
pub type Area = Decimal(2)

const square_grains_per_hundredth = i128(grains_per_unit) * grains_per_unit / 100

// Twice the area between a curve and its chord, in square grains. That's radius² × (A − sin A).
fn twice_segment(curve: Curve) -> i128 {
  angle = curve.angle()
  excess = F64(curve.radius) * (angle - angle.sin()) * F64(grains_per_unit)
  grains = excess.round().to_int() else panic("it's less than twice the arc")
  i128(curve.radius.units) * grains_per_thousandth * grains
}

// The area within a loop that closes, with its last leg drawn to the start.
pub fn of(legs: Legs) -> Area {
  claim result >= 0

  // This is above 0 if the loop goes clockwise, and a curve to the right then bulges out.
  var twice: i128 = 0, from = start
  for at, leg in legs {
    to = if at == legs.size - 1 { start } else { from.plus(offset(leg)) }
    twice += from.cross(to)
    if leg.curve is some(curve) {
      twice += if curve.turn is :right { twice_segment(curve) } else { -twice_segment(curve) }
    }

    from = to
  }

  hundredths = twice.abs().div_round(2 * square_grains_per_hundredth, :half_up) else never
  Area.units(Int(hundredths))
}

// `size` is in the square of the survey's unit.
pub table AreaUnit | size: Int {
  square_feet      | 1
  acres            | 43_560
  square_meters    | 1
  hectares         | 10_000
}

// An area in the unit that a description chose.
pub type Figure = Decimal(4)
pub type Places = Int where 0 <= it <= 4

// `places` counts final zeros, so 0.2840 is held to more than 0.284 is.
pub data StatedArea { figure: Figure, places: Places, unit: AreaUnit }

// What the figure should be for that area, in this unit and to this many places.
pub fn StatedArea.figure_for(self, area: Area) -> Figure {
  Figure.units(area.units * 100).div_to_places(@unit.size, @places, :half_up)
    else panic("a loop's area is far from the largest figure")
}
