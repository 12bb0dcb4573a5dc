// The distances that the rules go by, in millimeters.
//
// Claims and proofs write these out as 500, 5 and 1_000, and don't use the names. A claim that took
// its limit from here would move with a slip in it, and would still be proved.

// The two servers' surveys won't agree exactly, so the outline of the painted building may stick
// out this far in front of its own painting.
pub const tolerance = 500

// Rounding to millimeters can put two sides that touch this far into each other, or apart.
pub const rounding = 5

// A painting is walled in if a building stands this close in front of it.
pub const walled_in_gap = 1_000
