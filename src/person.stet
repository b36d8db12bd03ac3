// The jobs that people do in the firm.
import json { Json }

pub type Duty = field_crew | drafter | checker | surveyor

// The number of a surveyor's license, as it goes on a seal.
pub type License = Text where 1 <= it.size <= 100 and not it.is_blank() and not it.has_controls()

// In a small firm, one person may have several duties.
pub data Person { duties: List<Duty>, license: License? = none }
  where duties.has(:surveyor) == (license is not none),
    "a surveyor needs a license, and nobody else has one"

pub Person is Json
