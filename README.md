# loops

Parallel map, fold, filter and search calls that report just what a sequential loop would.
