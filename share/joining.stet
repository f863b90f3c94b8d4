// Whether people can create their own accounts. Every account can vote, so that would let one
// person vote many times. An editor invites each curator instead.
pub const anyone_may_join = false
