// How much one account may add to the server in a day, so that it can't fill it for everyone.
pub const max_clubs = 20
pub const max_prints = 200

// The clubs that an account has founded on one day, and the prints that it has started.
pub data Tally { clubs: Int = 0, prints: Int = 0 }
