// How a country finds the middle half of the comparables' margins.
import json { Json }

pub type Quartiles = inclusive | exclusive | hinges | irs

pub type PooledYears = Int where 1 <= it <= 10

// `years` is how many years of a comparable's accounts go into its margin, ending with the year
// that's tested.
pub data Method { quartiles: Quartiles, years: PooledYears = 1 }
pub Method is Json
