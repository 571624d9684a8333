// How a test of whether the lots differ is judged.

pub type Alpha = F64 where 0.0 < it < 1.0, "must be above 0 and below 1"

// A test's p-value, with the level that it's held to. A small p says that the lots differ.
pub data Significance { p: F64, level: Alpha }

pub fn Significance.allows_sharing(self) -> Bool { @p > @level }
