// What one router remembers about one name, and the rules that it follows for it. Nothing here
// sends a message or reads a clock: `handle` is told the time, and returns what to do.
//
// `handle`'s claims list the rules by name, and the files in pending/ define them.
part pending/answers, pending/waiting, pending/loops, pending/refusals, pending/sending

import ./blocks { Blocks }
import ./cache { Cached }
import ./messages { Answer, Lack, Message, Node, Refusal, Request, Tag }
import ./routes { Direction, is_longest_first }
import ./waits { Wait, Waits }

pub type Input = message(from: Node, Message) | alarm(Alarm)

pub type Alarm = expiry(Tag) | patience

pub type Action =
  | send(to: Node, Message)
  | set_alarm(at: Duration, Alarm)
  // The notes are only for whoever is watching.
  | note_combined(Tag, behind: Tag)
  | note_timeout(Tag, neighbor: Node)

// The request that's out, on behalf of everyone who's waiting, and whose route it took.
data Attempt { neighbor: Node, publisher: Node?, tag: Tag, sent: Duration, deadline: Duration }

pub type Pending {
  pub readonly router: Node,
  pub readonly patience: Duration,  // How long a direction has to itself, before another is tried.
  pub readonly waits: Waits,
  // When each tag expires. It stays after its wait is settled, as a copy may still be going round.
  seen: Map<Tag, Duration> = Map(),
  blocks: Blocks = Blocks(),
  attempt: Attempt? = none,
  // How long each neighbor has left requests unanswered, in this round of the directions. It adds
  // up across requests, since each may expire before it could get round them all.
  silences: Map<Node, Duration> = Map(),
}
  claim is_longest_first(@waits.directions)
  claim every tag, wait in @waits.by_tag { @seen.get(tag) == wait.expires }

pub fn Pending.new(router: Node, patience: Duration, take directions: List<Direction>) -> Pending {
  proved require is_longest_first(directions)

  Pending { router, patience, waits: Waits(directions) }
}

pub fn Pending.waiting_tags(self) -> List<Tag> {
  claim every tag: Tag { result.has(tag) == @waits.by_tag.has(tag) }

  @waits.by_tag.keys()
}

// Whether a neighbor has an unexpired request here.
pub spec fn Pending.is_awaited_by(self, now: Duration, neighbor: Node) -> Bool {
  any _, wait in @waits.by_tag { wait.neighbor == neighbor and now < wait.expires }
}

// Whether any neighbor has.
pub fn Pending.is_awaited(self, now: Duration) -> Bool {
  claim result == any neighbor: Node { @is_awaited_by(now, neighbor) }

  prove every _, wait in @waits.by_tag {
    if now < wait.expires { @is_awaited_by(now, wait.neighbor) }
  }

  @waits.by_tag.any((_, wait) => now < wait.expires)
}

pub spec fn Pending.has_seen(self, tag: Tag) -> Bool { @seen.has(tag) }

// Whether a request is unexpired, and its tag hasn't been here before.
pub fn Pending.is_new(self, now: Duration, request: Request) -> Bool {
  now < request.expires and not @seen.has(request.tag)
}

// What `handle` would leave and return, so that a caller can claim to follow it.
pub fn Pending.after(
  self,
  now: Duration,
  input: Input,
  cached: Cached?,
) -> (Pending, List<Action>) {
  var next = copy self
  actions = next.handle(now, input, cached)
  (next, actions)
}

// Whether every request has expired, so that there's nothing left to remember.
pub fn Pending.is_spent(self) -> Bool {
  claim if result { @waits.by_tag.is_empty() and @seen.is_empty() }

  @seen.is_empty()
}

// What `handle` was called with. Each of its rules is a spec function on this, in pending/, which
// judges the state that it leaves and the actions that it returns.
spec data Call { before: Pending, now: Duration, input: Input, cached: Cached? }

// `cached` is the router's fresh copy of the answer, if it has one.
pub fn Pending.handle(
  edit self,
  now: Duration,
  input: Input,
  cached: Cached? = none,
) -> List<Action> {
  spec call = Call { before: old self, now, input, cached }

  // Answers: pending/answers.stet
  claim call.answers_only_those_who_asked(result)
  claim call.answers_all_who_wait(self, result)
  claim call.answers_nobody_twice(result)

  // Waiting and combining: pending/waiting.stet
  claim call.takes_up_each_new_request(self, result)
  claim call.waits_only_as_asked(self)
  claim call.sends_on_or_combines(self, result)
  claim call.ends_waits_only_by_replying(self, result)

  // Loops: pending/loops.stet
  claim call.remembers_just_the_tags_it_saw(self)
  claim call.refuses_a_tag_it_has_seen(self, result)
  claim call.lets_a_loop_end_no_other_wait(self, result)

  // Refusals: pending/refusals.stet
  claim call.refuses_only_when_every_way_has(self, result)
  claim call.refuses_the_hopeless_at_once(self)
  claim call.makes_up_no_refusal(self)
  claim call.remembers_dead_ends(self)
  claim call.remembers_refusals_of_each_wait(self)
  claim call.makes_up_no_lack(self, result)
  claim call.remembers_lacks(self)

  // Sending on, in turns: pending/sending.stet
  claim call.has_one_request_out(self, result)
  claim call.times_the_request_that_is_out(self, result)
  claim call.waits_for_no_lacking_publisher(self)
  claim call.moves_on_while_it_can(self, result)
  claim call.sends_only_where_it_may(self, result)
  claim call.remembers_just_where_it_sent(self, result)
  claim call.tries_the_longest_match_first(self, result)
  claim call.counts_only_real_silence(self)

  claim (@router, @patience, @waits.directions) == old (@router, @patience, @waits.directions)

  match input {
    :message(from, :request(request)) => @on_request(now, from, request, cached)
    :message(_, :answer(answer)) => @on_answer(now, answer.content, answer.stale_at)
    :message(from, :refusal(tag, refusal)) => @on_refusal(now, from, tag, refusal)
    :alarm(:expiry(tag)) => @on_expiry(now, tag)
    :alarm(:patience) => @on_patience(now)
  }
}

fn loop_at(router: Node) -> Refusal { Refusal { reason: :looped, by: router, involves_loop: true } }

// This and on_refusal are inline because `handle`'s claims are too slow to prove through a call.
inline fn Pending.on_request(
  edit self,
  now: Duration,
  from: Node,
  request: Request,
  cached: Cached?,
) -> List<Action> {
  Request { tag, expires, .. } = request
  if expires <= now { return [] }
  if @seen.has(tag) { return [:send(from, :refusal(tag, loop_at(@router)))] }

  if @attempt is none { @silences.clear() }

  @seen[tag] = expires
  var actions: List<Action> = [:set_alarm(expires, :expiry(tag))]
  if cached is some(Cached { content, stale_at }) {
    actions.push(:send(from, :answer(Answer { content, stale_at, tags: [tag] })))
  } else {
    @waits.add(tag, from, expires)
  }

  // Even a request that a copy has answered may bring news, which can outlast the copy.
  affects_all = @learn(now, request.lacks)
  actions.append(@refuse_hopeless(now, tag, affects_all))

  // The `prove` steps never run. They give the prover facts that `handle`'s rules on each wait rest
  // on. This one says that the new wait is untouched so far, and that the others are as they were.
  prove every other, wait in @waits.by_tag {
    if other == tag {
      cached is none
        and (wait.neighbor, wait.expires) == (from, expires)
        and wait.refusals.is_empty()
        and wait.asked.is_empty()
    } else {
      identical((old @waits.by_tag).get(other), wait)
    }
  }

  // So if it wasn't refused, it can be sent. That's why `ask_next` must leave some request out,
  // which is either this one or one to combine it with.
  prove if @waits.by_tag.get(tag) is some(left) { @has_direction_left(now, left) }

  // Even at an idle router the turn may go to an older request, if a refusal has lapsed.
  was_idle = @attempt is none
  actions.append(@ask_next(now))

  // Sending changed only where one wait has been asked, so the rest of the first step still holds.
  prove every other, wait in @waits.by_tag {
    if other == tag {
      cached is none
        and (wait.neighbor, wait.expires) == (from, expires)
        and wait.refusals.is_empty()
    } else {
      (old @waits.by_tag).get(other) is some(was)
        and (wait.neighbor, wait.expires) == (was.neighbor, was.expires)
        and identical(wait.refusals, was.refusals)
    }
  }

  if @waits.by_tag.has(tag)
      and @attempt is some(attempt)
      and not (was_idle and attempt.tag == tag) {
    actions.push(:note_combined(tag, attempt.tag))
  }

  actions
}

fn Pending.on_answer(edit self, now: Duration, content: Str, stale_at: Duration) -> List<Action> {
  claim every action in result {
    action is :send(to, :answer(answer))
      and (old self).is_awaited_by(now, to)
      and (answer.content, answer.stale_at) == (content, stale_at)
  }

  claim every _, wait in old @waits.by_tag {
    if now < wait.expires { answers(result, wait.neighbor, content) }
  }

  claim every neighbor: Node {
    result.count(action => action is :send(to, _) and to == neighbor) <= 1
  }

  claim @waits.by_tag.is_empty()
    and identical(self, Pending { ..old self, waits: @waits, attempt: none })
  claim identical(@waits.directions, old @waits.directions)

  var actions = List<Action>()
  for neighbor, tags in @unexpired_tags(now) {
    actions.push(:send(neighbor, :answer(Answer { content, stale_at, tags })))
  }

  @waits.clear()
  @attempt = none
  actions
}

// The tags that each neighbor is waiting on.
pub fn Pending.unexpired_tags(self, now: Duration) -> Map<Node, List<Tag>> {
  claim every neighbor, _ in result {
    any _, wait in @waits.by_tag { wait.neighbor == neighbor and now < wait.expires }
  }

  claim every _, wait in @waits.by_tag {
    if now < wait.expires { result.has(wait.neighbor) }
  }

  var tags = Map<Node, List<Tag>>()
  for tag, wait in @waits.by_tag {
    if now < wait.expires { tags.get_or_insert(wait.neighbor, []).push(tag) }
  }

  tags
}

inline fn Pending.on_refusal(
  edit self,
  now: Duration,
  from: Node,
  tag: Tag,
  refusal: Refusal,
) -> List<Action> {
  claim every other, was in old @waits.by_tag {
    if @waits.by_tag.get(other) is some(wait) {
      (every neighbor, _ in was.refusals { wait.refusals.has(neighbor) })
        and every neighbor in was.asked { wait.asked.has(neighbor) }
    }
  }

  until = @seen.get(tag) else return []
  if until <= now { return [] }

  @waits.mark_refused(tag, from, refusal)
  @blocks.add_refusal(from, refusal, until)
  names_another = @learn(now, refusal.lacks)

  if @attempt is some(attempt) and attempt.neighbor == from {
    if attempt.tag == tag or not refusal.involves_loop { @attempt = none }
  }

  affects_all = names_another or not refusal.involves_loop
  refusals = @refuse_hopeless(now, tag, affects_all)

  // This is `refuses_the_hopeless_at_once`, stated here so that it carries through `ask_next`.
  prove every other, wait in @waits.by_tag {
    if now < wait.expires and (other == tag or affects_all) { @has_hope(now, wait) }
  }

  refusals + @ask_next(now)
}

fn Pending.on_expiry(edit self, now: Duration, tag: Tag) -> List<Action> {
  if @waits.by_tag.get(tag) is some(wait) and wait.expires <= now { @waits.remove(tag) }
  if @seen.get(tag) is some(expires) and expires <= now { @seen.swap_remove(tag) }
  []
}

// Silence isn't a refusal. The neighbor may be trying other directions itself, so everyone goes on
// waiting, and its answer is still welcome.
fn Pending.on_patience(edit self, now: Duration) -> List<Action> {
  attempt = @attempt else return []
  if now < attempt.deadline { return [] }

  var actions: List<Action> = [:note_timeout(attempt.tag, attempt.neighbor)]
  @silences.get_or_insert(attempt.neighbor, 0s) += now - attempt.sent
  @attempt = none
  actions + @ask_next(now)
}

// Takes in news of publishers that lack the item. Returns whether it named any publisher that
// wasn't known to lack it.
//
// It gives up on a request that's out to one of them, since that neighbor may by now be waiting for
// this router, and neither would move until a timeout.
fn Pending.learn(edit self, now: Duration, lacks: [Lack]) -> Bool {
  claim result == (old @blocks).is_news(now, lacks)
  claim every lack in @blocks.lacks { (old @blocks.lacks).has(lack) or lacks.has(lack) }
  claim every lack in lacks { @blocks.remembers(now, lack) }
  claim every lack in old @blocks.lacks { @blocks.remembers(now, lack) }
  claim identical(@blocks.dead_ends, old @blocks.dead_ends)
  claim identical(self, Pending { ..old self, blocks: @blocks, attempt: @attempt })
  claim if old @attempt is some(attempt) and @is_in_vain(now, attempt) {
    @attempt is none
  } else {
    @attempt == old @attempt
  }

  names_another = @blocks.add_lacks(now, lacks)
  if @attempt?.publisher is some(publisher) and @blocks.is_lacking(now, publisher) {
    @attempt = none
  }

  names_another
}

// The refusal for a wait that every direction has refused, apart from the one that it came from.
fn Pending.verdict(self, now: Duration, wait: Wait) -> Refusal? {
  claim (result is not none) == @waits.directions.all(direction => {
    direction.neighbor == wait.neighbor or wait.refusal_from(now, @blocks, direction) is not none
  })

  claim (result is none) == @has_hope(now, wait)
  claim if result is some(verdict) { verdict.lacks == @blocks.lacks }
  claim if result is some(verdict) {
    every direction in @waits.directions {
      direction.neighbor == wait.neighbor
        or wait.refusal_from(now, @blocks, direction) is some(refusal)
          and (verdict.involves_loop or not refusal.involves_loop)
    }
  }

  var verdict = Refusal { reason: :no_route, by: @router, involves_loop: false }
  for direction in @waits.directions {
    if direction.neighbor == wait.neighbor { continue }
    verdict = verdict.merged_with(try wait.refusal_from(now, @blocks, direction))
  }

  Refusal { ..verdict, lacks: @blocks.lacks }
}

// Refuses a request if it has no hope left. With `affects_all`, it refuses all that have none.
fn Pending.refuse_hopeless(edit self, now: Duration, one: Tag, affects_all: Bool) -> List<Action> {
  claim every action in result {
    action is :send(to, :refusal(tag, refusal))
      and (tag == one or affects_all)
      and (old @waits.by_tag).get(tag) is some(wait)
      and wait.neighbor == to
      and (old self).verdict(now, wait) == refusal
  }

  claim every tag, wait in @waits.by_tag { identical((old @waits.by_tag).get(tag), wait) }
  claim every tag, wait in old @waits.by_tag {
    @waits.by_tag.has(tag) or refuses(result, wait.neighbor, tag)
  }

  claim every tag, wait in @waits.by_tag {
    if now < wait.expires and (tag == one or affects_all) { @has_hope(now, wait) }
  }

  claim identical(self, Pending { ..old self, waits: @waits })
  claim identical(@waits.directions, old @waits.directions)
  claim result.count(action => action is :send(_, :request(_))) == 0

  tags: List<Tag> = if affects_all { @waits.find_hopeless(now, @blocks) } else { [one] }
  refusals = tags.filter_map(tag => {
    wait = try @waits.by_tag.get(tag)
    if wait.expires <= now { return none }
    Action.send(wait.neighbor, :refusal(tag, try @verdict(now, wait)))
  })

  for at, action in refusals {
    invariant every done in refusals[..at] {
      if done is :send(_, :refusal(tag, _)) { not @waits.by_tag.has(tag) }
    }

    if action is :send(_, :refusal(tag, _)) { @waits.remove(tag) }
  }

  refusals
}

// Where to send a wait, given the first direction that it can try. Neighbors that have had their
// whole time in this round come last.
fn Pending.best_direction(self, now: Duration, wait: Wait, first: Direction) -> Direction {
  proved require wait.first_left(now, @blocks, @waits.directions) == first

  claim @waits.directions.has(result)
    and wait.can_try(now, @blocks, result)
    and every other in @waits.directions {
      other.matched <= result.matched
        or not wait.can_try(now, @blocks, other)
        or (@is_overdue(other.neighbor) and not @is_overdue(result.neighbor))
    }

  if not @is_overdue(first.neighbor) { return first }

  @waits.directions.first_where(direction => {
    not @is_overdue(direction.neighbor) and wait.can_try(now, @blocks, direction)
  }) else first
}

fn Pending.is_overdue(self, neighbor: Node) -> Bool {
  @silences.get(neighbor) is some(silence) and silence >= @patience
}

// Sends one waiting request on, unless one is out already.
fn Pending.ask_next(edit self, now: Duration) -> List<Action> {
  claim every action in result {
    if action is :send(to, :request(request)) { @is_longest_left(now, request.tag, to) }
  }

  claim result.count(action => action is :send(_, :request(_))) <= 1

  // A router is never idle while a request has a direction left to try.
  claim (@attempt is none)
    == (old @attempt is none
      and every _, wait in old @waits.by_tag { not (old self).has_direction_left(now, wait) })

  claim if @attempt is none {
    every _, wait in @waits.by_tag { not @has_direction_left(now, wait) }
  }

  // It either does nothing, or sends one request and records that.
  claim if old @attempt is none
      and @attempt is some(Attempt { neighbor, publisher, tag, sent, deadline }) {
    (old @waits.by_tag).get(tag) is some(was)
      and now < was.expires
      and neighbor != was.neighbor
      and not was.asked.has(neighbor)
      and (any direction in @waits.directions {
        (direction.neighbor, direction.publisher) == (neighbor, publisher)
          and not was.is_closed(now, @blocks, direction)
      })
      and (sent, deadline) == (now, min(now + @patience, was.expires))
      and result == [
        :send(neighbor, :request(Request { tag, expires: was.expires, lacks: @blocks.lacks })),
        :set_alarm(deadline, :patience),
      ]
  } else {
    result.is_empty()
      and identical(self, Pending { ..old self, waits: @waits })
      and identical(@waits.by_tag, old @waits.by_tag)
  }

  // Asking takes away no wait's hope of an answer.
  claim every tag, wait in @waits.by_tag {
    if (old @waits.by_tag).get(tag) is some(was) and (old self).has_hope(now, was) {
      @has_hope(now, wait)
    }
  }

  claim identical(self, Pending {
    ..old self,
    waits: @waits,
    attempt: @attempt,
    silences: @silences,
  })

  claim identical(@waits.directions, old @waits.directions)
  claim @silences.is_empty() or identical(@silences, old @silences)
  claim every tag, _ in old @waits.by_tag { @waits.by_tag.has(tag) }
  claim every tag, wait in @waits.by_tag {
    (old @waits.by_tag).get(tag) is some(was)
      and (wait.neighbor, wait.expires) == (was.neighbor, was.expires)
      and identical(wait.refusals, was.refusals)
      and if old @attempt is none and @attempt is some(attempt) and attempt.tag == tag {
        wait.asked == was.asked + [attempt.neighbor]
      } else {
        wait.asked == was.asked
      }
  }

  claim every tag, was in old @waits.by_tag {
    @waits.by_tag.get(tag) is some(wait)
      and every neighbor in was.asked { wait.asked.has(neighbor) }
  }

  claim every tag, wait in @waits.by_tag {
    every neighbor in wait.asked {
      asks(result, neighbor, tag)
        or (old @waits.by_tag).get(tag) is some(was) and was.asked.has(neighbor)
    }
  }

  if @attempt is not none { return [] }

  (tag, first) = @waits.next_turn(now, @blocks) else return []
  Direction { neighbor, publisher, .. } = @best_direction(now, @waits.by_tag[tag], first)
  if @is_overdue(neighbor) { @silences.clear() }  // Nothing else was left, so a new round begins.

  @waits.mark_asked(tag, neighbor)
  expires = @waits.by_tag[tag].expires
  deadline = min(now + @patience, expires)
  @attempt = Attempt { neighbor, publisher, tag, sent: now, deadline }
  request = Request { tag, expires, lacks: @blocks.lacks }
  [:send(neighbor, :request(request)), :set_alarm(deadline, :patience)]
}
