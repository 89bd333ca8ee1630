// Grows a ladder of related rhythms for one bar of any meter.

pub module

import ./meter

pub type Meter = meter.Meter
pub type MeterProblem = meter.MeterProblem
pub type Positive = meter.Positive
