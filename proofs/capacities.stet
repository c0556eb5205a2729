// The most that Stet's own collections can hold. The package sets no such limits. A proof's numbers
// have no bounds, so it cites these to show that a position or a length fits in a Size.

part of synonyms

const list_capacity = 1 << 48
const set_capacity = (1 << 32) - 1
