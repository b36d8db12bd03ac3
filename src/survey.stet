// One survey of one parcel.
import json { Json }
import unicode
import ./leg { Unit }

// A parcel's number or name, on one line.
pub type Parcel = Text where 1 <= it.size <= 200 and is_written(it) and not it.has_controls()

fn is_written(text: Str) -> Bool { not unicode.trim(text).is_empty() }

// Who did something, and when. The name is the one that they had then.
pub data Stamp is Json { person: Text, name: Text, at: Moment }

pub data Survey { parcel: Parcel, unit: Unit, opened: Stamp }
