// The range of most numbers that a user gives, such as a size or a need.

pub type Positive = Int where it >= 1, "has to be at least 1"
