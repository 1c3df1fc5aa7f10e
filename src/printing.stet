// Puts other people's words in a report.

import error

// Escapes line breaks and other control characters, which could pass for the report's own lines.
pub fn on_one_line(words: Str) -> Text { error.printable(words, Int.max_value()) }
