// A year's rules, as the analysts supply them.
import json { Json }
import time
import ./content { Share, Units }
import ./input { Country, Hundredths, Label, refusal }

pub type Percent = Hundredths where 0 <= it <= 100

pub data ModelRule { threshold: Percent, planned_units: Units }
pub data SubassemblyRule { threshold: Percent, roll_down: Bool = false }

pub data Rules {
  year: time.Year,
  region: List<Country>,
  models: Map<Label, ModelRule>,
  subassemblies: Map<Label, SubassemblyRule> = Map(),
}
  where not region.is_empty(), "the region has no countries",
    not models.is_empty(), "there are no models"

pub Rules is Json

pub fn as_share(percent: Percent) -> Share { percent.units }

// A misspelled field is refused, since ignoring `roll_down` would overstate the share.
pub fn parse(file: Str, text: Str) -> Rules {
  json.decode_strict<Rules>(text) catch e { fail refusal("{file}: {e}") }
}
