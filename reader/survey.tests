expect has_room(18, max_side) and has_room(max_side, 18)
expect not has_room(17, 900) and not has_room(max_side + 1, 18) and not has_room(18, max_side + 1)

// Even the largest photo is surveyed down to a scale that has no room.
expect not has_room(max_side >> (2 * max_quarters), max_side >> (2 * max_quarters))
