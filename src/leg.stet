// The legs of a loop, and the limits on them.
import json { Json }
import ./bearing { Bearing }

pub type Unit = feet | meters

// In the survey's unit, to a thousandth.
pub type Length = Decimal(3)
pub type Distance = Length where 0 < it <= 1_000_000

pub data Leg is Json { bearing: Bearing, distance: Distance }

// A loop of a million feet is far too large to be treated as flat. The limit also keeps every
// position on the plane within an Int.
pub type Legs = List<Leg>
  where is_loop_sized(it), "must be 3 to 1,000 legs, at most 1,000,000 long in all"

pub const max_legs = 1_000

fn is_loop_sized(legs: [Leg]) -> Bool {
  3 <= legs.size <= max_legs and perimeter(legs) <= 1_000_000
}

pub fn perimeter(legs: [Leg]) -> Length { Length.units(legs.sum(leg => Int(leg.distance.units))) }
