// Checks the times that callers send.
import error
import ./stays

// A scanner's clock may run this far ahead of ours.
const max_drift = 10m

// A mistyped year would otherwise keep an animal at a place, or away from it, for years.
pub fn check_past(field: Str, at: Moment) {
  is_past = stays.no_start < at <= Clock.now() + max_drift
  _ = error.check_field(
    field,
    if is_past { some(at) } else { none },
    "must be between 1970 and now",
  )
}
