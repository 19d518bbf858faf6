// Computes just the words of a long product that a caller needs.

pub module
