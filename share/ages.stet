// The fixed numbers that the app reasons from. A parent's age is their child's birth year minus
// their own.
pub const youngest_parent = 14
pub const oldest_parent = 70

// A child can be born in the year after their father's death.
pub const years_after_death = 1

// Anyone who may be this old or younger may be living.
pub const century = 100
