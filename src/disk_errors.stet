// What a caller is told when the disk won't take a write.
import error
import io

pub fn full() -> error.Error {
  error.new_with_cause(507, "the disk is full", :full, code: "full")
}

// Use this only for a write that's safe to try again.
pub fn of(cause: io.Error) -> error.Error {
  if cause.reason is :full { full() } else { cause.no_effect_error() }
}
