// What the digest calls itself.
pub const name = "The Daily Balance"
pub const motto = "The day's news, with room for more than one story"
