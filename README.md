# colmatch
Proposes which fields of two nested schemas correspond. SPEC.md describes it, and NOTES.md has its rules.
