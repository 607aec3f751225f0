// The shells that people own.
import ./grid { population }

pub type Shells = u32

pub const starting_shells = 100
pub const total_shells = population * starting_shells

claim population == 100_000 and total_shells == 10_000_000
