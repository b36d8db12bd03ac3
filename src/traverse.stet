// A loop together with what was found about it.
import json { Json }
import server/store
import ./area { Area }
import ./blunder { Suspect }
import ./closure { Closure, Tolerance }
import ./crossing { Crossing }
import ./leg { Legs }

// Only `judge` makes one, so the findings are always those of these legs.
pub type Traverse {
  pub readonly legs: Legs,
  pub readonly closure: Closure,
  pub readonly crossing: Crossing?,
  pub readonly suspects: List<Suspect>,
  pub readonly area: Area? = none,  // None if it fails, or was stored before there were areas.
}

pub Traverse is Json, store.Row

pub fn Traverse.passes(self) -> Bool { @closure.is_within_tolerance and @crossing is none }

// Whether the loop is within the tolerance, and doesn't cross itself.
pub spec fn is_sound(legs: Legs, tolerance: Tolerance) -> Bool {
  closure.closes(legs, tolerance) and crossing.find(legs, true) is none
}

pub fn judge(legs: Legs, tolerance: Tolerance) -> Traverse {
  claim result.legs == legs and result.closure.tolerance == tolerance
  claim result.passes() == is_sound(legs, tolerance)
  claim result.crossing == crossing.find(legs, closure.closes(legs, tolerance))
  claim if result.passes() { result.area == area.of(legs) } else { result.area is none }

  found = closure.of(legs, tolerance)
  closes = found.is_within_tolerance
  crossed = crossing.find(legs, closes)
  Traverse {
    legs,
    closure: found,
    crossing: crossed,
    suspects: if closes { [] } else { blunder.suspects(legs, tolerance) },
    area: if closes and crossed is none { area.of(legs) } else { none },
  }
}
