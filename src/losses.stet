// What one loss of packets cost. The decoder finds losses, and each one starts a new stretch.
import ./events { Number }

// Counts the packets that a loss cost. They're all 0 for a gap that the writer declared.
pub data Loss {
  missing: Number = 0,
  out_of_order: Number = 0,
  malformed: Number = 0,
  without_context: Number = 0,
}

pub fn Loss.plus(self, other: Loss) -> Loss {
  Loss {
    missing: @missing + other.missing,
    out_of_order: @out_of_order + other.out_of_order,
    malformed: @malformed + other.malformed,
    without_context: @without_context + other.without_context,
  }
}
