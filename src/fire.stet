// The state of the fire is the only condition that a creature's reaction depends on.
pub type Fire = high | low
