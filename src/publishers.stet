// What a publisher does about a request. It remembers nothing from one to the next.
import ./messages { Answer, Lack, Node, Refusal, Request }
import ./names { Name }
import ./scenario { Scenario }

pub type Reaction =
  | ignore           // The request had expired.
  | refuse(Refusal)  // This is sent at once.
  | answer(ready: Duration, Answer)
  | forget(at: Duration)  // The publisher will crash before the answer is ready.

pub fn react(plan: Scenario, node: Node, now: Duration, name: Name, request: Request) -> Reaction {
  member = plan.member(node)
  :publisher(publisher) = member.role else panic("the node is a publisher")
  if request.expires <= now { return :ignore }

  content = publisher.items.get(name) else {
    lack = Lack { publisher: node, until: request.expires }
    return :refuse(Refusal { reason: :no_item, by: node, involves_loop: false, lacks: [lack] })
  }

  ready = now + publisher.takes
  if member.first_crash(now, ready) is some(crash) { return :forget(crash) }

  stale_at = ready + publisher.fresh_time(name)
  :answer(ready, Answer { content, stale_at, tags: [request.tag] })
}
