// Whether people can create their own accounts. Every account can read the builder's signed bids,
// so an admin has to invite each person.
pub const anyone_may_join = false
