// The settings that operators choose for the whole machine.
import json { Json }

pub type HalfLife = Int where 1 <= it <= 90
pub type ProtectedHours = Int where 1 <= it <= 366 * 24
pub type BumpLimit = Int where 0 <= it <= 100
pub type WarningHours = Int where 0 <= it <= 168

// A holder's use for each share, as a percentage of a challenger's. It's always over 100, so equals
// can't take a slot back and forth.
pub type Advantage = Int where 100 < it <= 100_000

pub data Policy {
  half_life_days: HalfLife = 14,
  protected_hours: ProtectedHours = 48,
  max_bumps: BumpLimit = 3,
  near_advantage_percent: Advantage = 400,  // needed just outside the protected period
  far_advantage_percent: Advantage = 110,   // needed in the distant future
  warning_hours: WarningHours = 12,         // before a session that the service books by itself
}
  where far_advantage_percent < near_advantage_percent,
    "near_advantage_percent must be more than far_advantage_percent"

pub Policy is Json
