// Labels that have all the symbols of another number between them.

import ../code/number { Number }

pub const mix = Number(123_456_789)

// These have the mix's first three symbols, its middle three and its last three.
pub const parts = ["1234561262", "8647457897", "3691267540"].map(text => Number.parse(text))
