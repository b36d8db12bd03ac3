// The legs of a loop, and the limits on them.
import json { Json }
import ./bearing { Bearing }

pub type Unit = feet | meters

// In the survey's unit, to a thousandth.
pub type Length = Decimal(3)
pub type Distance = Length where 0 < it <= 1_000_000

// As it's walked.
pub type Turn = left | right

// A circular arc.
pub data Curve { turn: Turn, radius: Distance, arc: Distance }
  where is_allowed_angle(radius, arc), "must turn through at most 330 degrees"

pub Curve is Json

pub fn is_allowed_angle(radius: Distance, arc: Distance) -> Bool {
  (F64(arc) / F64(radius)).to_degrees() <= 330.0
}

// The central angle, in radians.
pub fn Curve.angle(self) -> F64 { F64(@arc) / F64(@radius) }

// A curved leg's bearing and distance are its chord's.
pub data Leg is Json { bearing: Bearing, distance: Distance, curve: Curve? = none }

pub fn Leg.chord(self) -> Leg { Leg { ..self, curve: none } }

// How far it is to walk.
pub fn Leg.length(self) -> Distance { @curve?.arc else @distance }

// Whether the chord is within 0.02 of the one that its curve, if any, would have. This isn't in
// Leg's type, so that reading a stored survey never depends on the last digit of a sine.
pub fn Leg.has_fitting_chord(self) -> Bool {
  curve = @curve else return true
  half = curve.angle() / 2.0

  // This is 2 × radius × sin(half), in an order that can't make the chord longer than the arc.
  thousandths = F64(curve.arc.units) * (half.sin() / half)
  (F64(@distance.units) - thousandths).abs() <= 20.0
}

// A loop of a million feet is far too large to be treated as flat. The limit also keeps every
// position on the plane within an Int. It counts arcs, so that takes a limit on their chords too.
pub type Legs = List<Leg>
  where is_loop_sized(it), "must be 3 to 1,000 legs, at most 1,000,000 long in all",
    it.all(leg => leg.distance <= leg.length() + 0.02),
    "can't have a chord that's over 0.02 longer than its arc"

pub const max_legs = 1_000

fn is_loop_sized(legs: [Leg]) -> Bool {
  3 <= legs.size <= max_legs and perimeter(legs) <= 1_000_000
}

pub fn perimeter(legs: [Leg]) -> Length { Length.units(legs.sum(leg => Int(leg.length().units))) }
