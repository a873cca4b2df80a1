// The units of musical time.

// Time is counted in ticks, which are sixteenth notes. A tune's first note is at tick 0.
pub const ticks_per_beat = 4
pub const ticks_per_bar = 16

// The drums count the band in for a bar before the first note, starting at this tick.
pub const count_in = -ticks_per_bar

// Tunes are planned, harmonized and composed in cells of half a bar.
pub const cells_per_bar = 2
pub const cells_per_phrase = 8
pub const ticks_per_cell = ticks_per_bar / cells_per_bar
