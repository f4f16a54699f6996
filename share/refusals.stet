// Refusals that the page gives in the same words as the server.
pub const only_for_writers = "That's only for the studio's writers."
