// Evaluates ordered rules over quantities that grow or shrink steadily, and works out the exact
// ticks at which the outcome changes, so that a caller can sleep until then instead of polling.

pub module
