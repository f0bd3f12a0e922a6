// The roles that an account may have. A higher one outranks a lower, and a new account's is 0.

pub const operator_role = 1

// A founder is an operator whom the start-up settings created. This is the first one's role, and
// each later one's is higher.
pub const founder_role = operator_role + 1
