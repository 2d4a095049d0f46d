// The caller's options that say which scores count, and how many candidates are shown.

import ./scores { Score }

pub data Cutoffs { threshold: Score, margin: Score, runners_up: Size }
