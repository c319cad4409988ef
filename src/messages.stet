// What nodes say to each other. A message always travels with the name that it's about.

// A router, a publisher or a reader.
pub type Node = distinct Int
