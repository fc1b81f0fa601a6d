// Finds the highest-ranked pattern that an unordered collection contains.

pub module

part items, problems
