// Decides when to slow and stop a fill, so that whatever is still on its way lands on target.

pub module

// A panic could leave the caller's valve open.
must only panic explicitly

import ./core/material
import ./core/settings
import ./core/speed
import ./core/target

pub type Target = target.Target
pub type Amount = target.Amount
pub type Grade = target.Grade

pub type Settings = settings.Settings
pub type Ticks = settings.Ticks
pub type SpeedRatio = settings.SpeedRatio

pub type Material = material.Material
pub type Speed = speed.Speed
pub type Flow = speed.Flow
pub type Lag = speed.Lag
