import ./solver { Effort }
import ./words { Word, show }

// The page gets through this in a few seconds.
pub const seconds: Effort = :at_most(20_000_000)

pub fn shown(line: [Word]) -> Text { line.map(word => show(word)).join(" ") }
