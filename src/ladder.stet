// What's done about a walker that keeps getting no closer, from the mildest measure on.
//
// A stall is the time that it takes to walk three cells, with no gain. These count the stalls in a
// row since the walker's turn last changed. From the first, it tries other tactics. The order
// matters, since each measure needs time to work before the next one undoes it.

// One that has been pushed back to a passage that it has come through gets the right of way.
pub const stalls_when_pinned = 2

// Those who stand right beside it start to shuffle about.
pub const stalls_to_stir_others = 2

// If all who are admitted to a passage have got this far, and someone waits opposite, the grant is
// taken back. That starts their counts again, so they only go further if nobody waits or somebody
// is getting through.
pub const stalls_in_a_jam = 3

// One that's leaving a closing door with no route tries the next side, since this one may be packed
// with walkers who have nowhere to go. These are counted on its way out.
pub const stalls_per_way_out = 3

// One that's admitted and near its passage is being passed, and the line makes way for it.
pub const stalls_when_passed = 4

// One that's admitted may back off. That slows a crowd, so it's the last thing that it tries.
pub const stalls_to_back_off = 12

// If making way hasn't helped by now, something else is keeping it, and the line goes on.
pub const stalls_when_penned = 20

// Those who were behind it in line no longer excuse it from being stuck. If they're slower, it
// takes as much longer.
pub const stalls_when_left_behind = 40
