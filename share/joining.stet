// Whether people can create their own accounts. Leave this false: every account is at least a
// genealogist's, and sees the living.
pub const anyone_may_join = false
