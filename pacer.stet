// Turns irregular clock readings into whole simulation steps and a fraction of the next.

pub module

must not panic

import ./ratio

pub type Ratio = ratio.Ratio
pub type Count = ratio.Count
pub type Positive = ratio.Positive
