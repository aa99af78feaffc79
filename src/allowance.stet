// How much one account may add to the server in a day, so that it can't fill it for everyone.
import calls

pub const max_clubs = 20
pub const max_prints = 200

// The clubs that an account has founded on one day, and the prints that it has started.
pub data Tally { clubs: Int = 0, prints: Int = 0 }

pub fn Tally.with_club(self) -> Tally {
  claim succeeds == (@clubs < 20)

  if @clubs >= max_clubs { fail limit_reached("founding {max_clubs} clubs") }
  Tally { ..self, clubs: @clubs + 1 }
}

pub fn Tally.with_print(self) -> Tally {
  claim succeeds == (@prints < 200)

  if @prints >= max_prints { fail limit_reached("starting {max_prints} prints") }
  Tally { ..self, prints: @prints + 1 }
}

fn limit_reached(limit: Str) -> calls.CallError {
  calls.invalid("You've reached the limit of {limit} a day. It lifts at midnight UTC.")
}
