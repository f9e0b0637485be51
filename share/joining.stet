// Whether people can create their own accounts. They can't, since a stranger's reviews would sway
// the ranking, so a lead teacher or an admin invites each of them.
pub const anyone_may_join = false

// The code of a refusal that asks the caller to confirm that some invitations will be withdrawn.
pub const would_withdraw = "would-withdraw"
