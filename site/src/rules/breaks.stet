// A winner rests from the end of their match.
import ./bracket { Bracket, Minute }
import ./pacing { BreakLength }

// When whoever came out of the section has rested. That's now, unless they're still on a break.
pub fn rested_at(section: Bracket, now: Minute, rest: BreakLength) -> Minute {
  match section {
    :match(_, _, :played(_, _, end, _), _) => max(now, end + rest)

    // A walkover earns no break, and doesn't end one.
    :match(top, _, :awarded(_, :top), _) => rested_at(top, now, rest)
    :match(_, bottom, :awarded(_, :bottom), _) => rested_at(bottom, now, rest)
    else => now
  }
}
