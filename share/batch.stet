// The most verses that can be sent, or passed on, together.
pub const largest_batch = 50
