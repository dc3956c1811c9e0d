// What an instrument publishes.

pub type ShotNumber = Int where it >= 0

// Nanoseconds on the experiment's own clock, which is never compared with the broker's.
pub type Time = Int where it >= 0

// How a reading says which shot it's from.
pub type Stamp = shot(ShotNumber) | time(Time)

pub data Reading { instrument: Text, stamp: Stamp, payload: Text }

// What a reading or a bundle counts for in a quota, beyond its text. It also limits how many tiny
// ones there can be, and so how long a pass over them takes.
pub const overhead_bytes = 1024

pub fn Reading.bytes(self) -> Int { @payload.size + overhead_bytes }
