// How text is encoded, both in the feed and in piped answers.

// An editor may start a file with this. It's no part of a reading or an answer.
pub const byte_order_mark: Str = "\u{feff}"
