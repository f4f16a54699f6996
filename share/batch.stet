// The most verses that can be sent, or passed on, together.
pub const largest_batch = 50

// This is the same whatever became of the verse, which its publisher may no longer know.
pub const some_turn_has_ended =
  "Your turn with one of those verses has ended, so none was passed on."
