// Allocation and garbage collection for a pocket calculator's fixed array of two-link cells.

pub module
