// Cuts a long list into size-limited, optionally overlapping chunks, at the strongest boundaries
// that it can.

pub module

part limits
