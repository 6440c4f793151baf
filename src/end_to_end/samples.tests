// The files and lines that the end-to-end tests share.

// README.md's examples. Supplement 2 has lost its deduction, and is rejected.
pub const original: [u8] = embed "../../examples/original.txt"
pub const supplement_1: [u8] = embed "../../examples/supplement-1.txt"
pub const supplement_2: [u8] = embed "../../examples/supplement-2.txt"
pub const rated_original: [u8] = embed "../../examples/rated-original.txt"
pub const rated_supplement_1: [u8] = embed "../../examples/rated-supplement-1.txt"

// Together, these four lines follow the overlap rules.
pub const overlap = "overlap hood + left fender | 0.4"
pub const hood = "1 | hood | paint | 2.8 | 173.60"
pub const fender = "2 | left fender | paint | 2.2 | 136.40"
pub const deduction = "3 | left fender + hood | deduct | -0.4 | -24.80"
