// The most characters that a search may have, which is more than any title does.
pub const max_search_length = 200
