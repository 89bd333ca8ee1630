// Grows a ladder of related rhythms for one bar of any meter.

pub module

import ./meter
import ./timing

pub type Meter = meter.Meter
pub type MeterProblem = meter.MeterProblem
pub type Positive = meter.Positive
pub type Fraction = timing.Fraction
pub type Subdivision = timing.Subdivision
pub type Ticks = timing.Ticks
pub type TimingProblem = timing.TimingProblem
