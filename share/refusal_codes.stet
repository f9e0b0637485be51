// The code of a refusal that asks the caller to confirm that some invitations will be withdrawn.
pub const would_withdraw = "would-withdraw"
