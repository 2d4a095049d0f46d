// Proposes which fields of two nested schemas correspond.

pub module
