// Ranges of numbers that belong to no one subject.

pub type Positive = Int where it >= 1
