// The day goes by in ticks, and everything in the rules is timed in them.

pub const ticks_per_second = 12
