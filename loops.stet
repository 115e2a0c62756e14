// Parallel loops that report just what a sequential loop would.

pub module
