// Decides when to slow and stop a fill, so that whatever is still on its way lands on target.

pub module

// A panic could leave the caller's valve open.
must only panic explicitly

import ./core/settings as config
import ./core/target as targets

pub type Amount = targets.Amount
pub type Target = targets.Target
pub type Grade = targets.Grade
pub type Ticks = config.Ticks
pub type Settings = config.Settings
