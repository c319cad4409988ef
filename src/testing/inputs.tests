// Messages for the tests that drive one router by hand.
import ../messages { Answer, Node, Request, Tag }
import ../pending { Input }

pub fn request(from: Int, tag: u32, expires: Duration = 4s) -> Input {
  :message(Node(from), :request(Request { tag: Tag(tag), expires }))
}

pub fn answer(from: Int, stale_at: Duration = 1s) -> Input {
  :message(Node(from), :answer(Answer { content: "hi", stale_at, tags: [] }))
}
