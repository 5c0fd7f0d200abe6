// How a run is scored against its job's baseline. Nothing here knows about the store or HTTP.
import json { Json }

// How far a run may be from the median, as a multiple of the median absolute deviation (MAD).
pub type Threshold = Decimal(2) where 0 < it <= 1_000_000

pub type RunCount = Int where 1 <= it <= 1_000

// A job's settings. `window` is the most runs that its baseline holds.
pub data Policy { threshold: Threshold, window: RunCount, min_history: RunCount }
pub Policy is Json
