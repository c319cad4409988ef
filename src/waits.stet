// The requests for one name that are waiting at a router, and the directions that they may try.
//
// A long outage leaves too many waits to search, so two indexes find the ones that matter: `Turns`
// for the next to send on, and `Hopes` for those to refuse. Only this module keeps them up to date.
// A wait that ends isn't taken out of them, so what they give is always checked against `by_tag`.
import ./blocks { Blocks }
import ./hopes { Hope, Hopes }
import ./messages { Node, Refusal, Tag }
import ./routes { Direction }
import ./turns { Lane, Turn, Turns }

// A neighbor's request, which hasn't been settled yet.
pub data Wait {
  neighbor: Node,
  expires: Duration,
  arrival: Int,            // How many waits came before it.
  asked: List<Node> = [],  // Where this tag has been sent.
  refusals: Map<Node, Refusal> = Map(),
}

pub type Waits {
  pub readonly directions: List<Direction>,
  pub readonly by_tag: Map<Tag, Wait> = Map(),
  arrivals: Int = 0,
  turns: Turns = Turns(),
  hopes: Hopes = Hopes(),
}
  // No wait is lost from the turns while there's a direction that it might yet try.
  claim every tag, wait in @by_tag {
    @turns.has(:anywhere, wait.turn(tag)) or every direction in @directions {
      wait.is_done_with(direction.neighbor) or @turns.has(:only(direction), wait.turn(tag))
    }
  }

  // Each wait is filed under a direction that hasn't refused it, or else is due to be looked at.
  claim every tag, wait in @by_tag {
    @hopes.has(:unknown, tag) or @hopes.has(:lost, tag) or any direction in @directions {
      @hopes.has(:through(direction), tag)
        and direction.neighbor != wait.neighbor
        and not wait.refusals.has(direction.neighbor)
    }
  }

pub fn Waits.new(take directions: List<Direction>) -> Waits { Waits { directions } }

pub fn Waits.add(edit self, tag: Tag, neighbor: Node, expires: Duration) {
  wait = Wait { neighbor, expires, arrival: @arrivals }
  @turns.add(Lane { has_begun: false, leads: :anywhere }, wait.turn(tag))
  @hopes.add(:unknown, tag)
  @by_tag[tag] = wait
  @arrivals += 1
}

pub fn Waits.mark_asked(edit self, tag: Tag, neighbor: Node) {
  edit wait = @by_tag[tag]
  if wait.asked.is_empty() {
    @turns.add(Lane { has_begun: true, leads: :anywhere }, wait.turn(tag))
  }

  wait.asked.push(neighbor)
}

// This does nothing if the tag is no longer waiting.
pub fn Waits.mark_refused(edit self, tag: Tag, neighbor: Node, refusal: Refusal) {
  edit wait = @by_tag.get(tag) else return
  wait.refusals[neighbor] = refusal
  @hopes.add(:unknown, tag)
}

pub fn Waits.remove(edit self, tag: Tag) { @by_tag.swap_remove(tag) }

pub fn Waits.clear(edit self) {
  @by_tag.clear()
  @turns = Turns()
  @hopes = Hopes()
}

// The first wait in turn that has a direction left, and the first such direction. One that has none
// moves to the lanes of those that it hasn't tried, in case their refusals lapse.
pub fn Waits.next_turn(edit self, now: Duration, blocks: Blocks) -> (Tag, Direction)? {
  claim identical((@directions, @by_tag), old (@directions, @by_tag))
  claim if result is some((tag, direction)) {
    @by_tag.get(tag) is some(wait) and wait.first_left(now, blocks, @directions) == direction
  } else {
    every _, wait in @by_tag { not wait.has_direction_left(now, blocks, @directions) }
  }

  loop {
    fronts = @turns.fronts(now).filter(((lane, _)) => {
      lane.leads is not :only(direction) or not blocks.has(now, direction)
    })

    (lane, turn) = try turns.choose(fronts)
    var untried = List<Direction>()
    if @by_tag.get(turn.tag) is some(wait) {
      if wait.first_left(now, blocks, @directions) is some(first) { return (turn.tag, first) }
      if lane.leads is :anywhere {
        untried = @directions.filter(direction => not wait.is_done_with(direction.neighbor))
      }
    }

    @turns.move_front(lane, untried)
  }
}

// The waits that no direction could answer.
//
// They're refused in this order, which shows in a trace and decides what a lossy link drops. So
// it's the order in which a plain search of `by_tag` would find them, and doesn't depend on how
// they were filed. That isn't their order of arrival, since `remove` moves the last wait into the
// gap, but it's the same on every run. Sorting by `arrival` would change the output.
pub fn Waits.find_hopeless(edit self, now: Duration, blocks: Blocks) -> List<Tag> {
  claim identical((@directions, @by_tag), old (@directions, @by_tag))
  claim every tag, wait in @by_tag { result.has(tag) or wait.has_hope(now, blocks, @directions) }

  doubted =
    @hopes.tags.keys().filter(hope => hope is not :through(direction) or blocks.has(now, direction))
  found = @new_hopes(now, blocks, doubted)

  // Each wait was either looked at just now, or is filed under a direction that's still not closed.
  prove every tag, _ in @by_tag { not @hopes.has(:unknown, tag) or doubted.has(:unknown) }
  prove every tag, _ in @by_tag { not @hopes.has(:lost, tag) or doubted.has(:lost) }
  prove every tag, wait in @by_tag {
    found.has(tag) or any direction in @directions {
      @hopes.has(:through(direction), tag)
        and not doubted.has(:through(direction))
        and direction.neighbor != wait.neighbor
        and not wait.is_closed(now, blocks, direction)
    }
  }

  @hopes.refile(doubted, found)

  hopeless = found.filter_map((tag, hope) => if hope is :lost { tag } else { none })
  hopeless.sorted_by(tag => @by_tag.position(tag) else panic("only waits have new hopes"))
}

// For each wait that's filed under one of these, the first direction that could still answer it.
fn Waits.new_hopes(self, now: Duration, blocks: Blocks, doubted: [Hope]) -> Map<Tag, Hope> {
  claim every hope in doubted {
    every tag, _ in @by_tag { result.has(tag) or not @hopes.has(hope, tag) }
  }

  claim every tag, hope in result {
    @by_tag.get(tag) is some(wait)
      and if hope is :through(direction) {
        @directions.has(direction)
          and direction.neighbor != wait.neighbor
          and not wait.is_closed(now, blocks, direction)
      } else {
        hope is :lost
      }
  }

  var found = Map<Tag, Hope>()
  for hope in doubted {
    for tag in @hopes.tags[hope] {
      wait = @by_tag.get(tag) else continue
      first = @directions.first_where(direction => {
        direction.neighbor != wait.neighbor and wait.refusal_from(now, blocks, direction) is none
      })

      found[tag] = if first is some(direction) { :through(direction) } else { :lost }
    }
  }

  found
}

fn Wait.turn(self, tag: Tag) -> Turn { Turn { tag, expires: @expires, arrival: @arrival } }

// Why a direction is closed to a wait, if it is.
pub fn Wait.refusal_from(self, now: Duration, blocks: Blocks, direction: Direction) -> Refusal? {
  claim (result is not none) == @is_closed(now, blocks, direction)

  blocks.refusal(now, direction) else @refusals.get(direction.neighbor)
}

// Whether a wait came from this neighbor, or has been sent there or refused by it.
fn Wait.is_done_with(self, neighbor: Node) -> Bool {
  neighbor == @neighbor or @asked.has(neighbor) or @refusals.has(neighbor)
}

pub fn Wait.can_try(self, now: Duration, blocks: Blocks, direction: Direction) -> Bool {
  not @is_done_with(direction.neighbor) and not blocks.has(now, direction)
}

// The first direction that a wait can try, unless it has expired.
pub fn Wait.first_left(self, now: Duration, blocks: Blocks, directions: [Direction]) -> Direction? {
  claim (result is not none) == @has_direction_left(now, blocks, directions)

  if @expires <= now { return none }
  directions.first_where(direction => @can_try(now, blocks, direction))
}

// Whether a direction has refused this wait or everyone, or leads to a publisher that has. This and
// the two below are for claims, and call none of the code that they check.
pub spec fn Wait.is_closed(self, now: Duration, blocks: Blocks, direction: Direction) -> Bool {
  @refusals.has(direction.neighbor)
    or (blocks.dead_ends.get(direction.neighbor) is some(dead_end) and now < dead_end.until)
    or blocks.lacks.any(lack => direction.publisher == lack.publisher and now < lack.until)
}

// Whether an answer could still come, by a direction that's been asked or one that hasn't.
pub spec fn Wait.has_hope(self, now: Duration, blocks: Blocks, directions: [Direction]) -> Bool {
  any direction in directions {
    direction.neighbor != @neighbor and not @is_closed(now, blocks, direction)
  }
}

pub spec fn Wait.has_direction_left(
  self,
  now: Duration,
  blocks: Blocks,
  directions: [Direction],
) -> Bool {
  now < @expires and any direction in directions {
    direction.neighbor != @neighbor
      and not @asked.has(direction.neighbor)
      and not @is_closed(now, blocks, direction)
  }
}
