// What a search for something to mask returns.

// The bytes of a text from `start` up to `end`.
pub data Run { start: Int, end: Int }
