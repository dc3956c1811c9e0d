// What an instrument publishes.

pub type ShotNumber = Int where it >= 0

// Nanoseconds on the experiment's own clock, which is never compared with the broker's.
pub type Time = Int where it >= 0

// How a reading says which shot it's from.
pub type Stamp = shot(ShotNumber) | time(Time)

pub data Reading { instrument: Text, stamp: Stamp, payload: Text }
