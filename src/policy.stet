// The settings that operators choose for the whole machine.
import json { Json }

pub type HalfLife = Int where 1 <= it <= 90

pub data Policy { half_life_days: HalfLife = 14 }
pub Policy is Json
