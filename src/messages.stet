// What nodes say to each other. A message always travels with the name that it's about.
//
// Every time in this program is a Duration since the start, by a clock that all nodes share.

// A router, a publisher or a reader.
pub type Node = distinct Int

// A reader draws a random tag for each request, and routers pass it on unchanged.
pub type Tag = distinct u32

pub type Message = request(Request) | answer(Answer)

pub data Request { tag: Tag, expires: Duration }

// One answer settles all that a neighbor has asked for, and `tags` says which requests those were.
pub data Answer { content: Text, tags: List<Tag> }
