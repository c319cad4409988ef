// The order in which a router's waiting requests are sent on.
//
// One that has begun to try directions goes on, or else a stream of newcomers would each try only
// the first. After it comes the one with the most time left, as the oldest might always be too
// close to expiring for an answer to get back. Of those that expire together, the first to arrive
// is first.
import ./messages { Tag }
import ./routes { Direction }

// `arrival` counts the requests that waited before this one.
pub data Turn { tag: Tag, expires: Duration, arrival: Int }

// Where the requests in a lane might be sent. A lane that leads only one way can be passed over
// while that direction is blocked.
pub type Leads = anywhere | only(Direction)

pub data Lane { has_begun: Bool, leads: Leads }

pub type Turns { lanes: Map<Lane, Heap<Turn>> = Map() }
  claim every _, heap in @lanes { is_heap(heap.items(), is_before) }

pub fn Turns.new() -> Turns { Turns {} }

// Whether the turn is in either of the lanes that lead there.
pub spec fn Turns.has(self, leads: Leads, turn: Turn) -> Bool {
  @is_in(Lane { has_begun: true, leads }, turn) or @is_in(Lane { has_begun: false, leads }, turn)
}

spec fn Turns.is_in(self, lane: Lane, turn: Turn) -> Bool {
  @lanes.get(lane) is some(heap) and heap.items().has(turn)
}

pub spec fn Turns.front(self, lane: Lane) -> Turn? { @lanes.get(lane)?.items().first() }

pub fn Turns.add(edit self, lane: Lane, turn: Turn) {
  claim @has(lane.leads, turn)
  claim every leads: Leads {
    every other: Turn { @has(leads, other) or not (old self).has(leads, other) }
  }

  @lanes.get_or_insert(lane, Heap()).push(turn, is_before)
}

// The first turn in each lane, unless they have all expired.
pub fn Turns.fronts(self, now: Duration) -> List<(Lane, Turn)> {
  claim every (lane, turn) in result { now < turn.expires and @front(lane) == turn }
  claim every leads: Leads {
    every turn: Turn {
      if @has(leads, turn) and now < turn.expires {
        any front in result { front.0.leads == leads }
      }
    }
  }

  @lanes.filter_map((lane, heap) => {
    turn = try heap.peek()
    if now < turn.expires { (lane, turn) } else { none }
  })
}

// Takes the first turn out of a lane, and puts it in the lanes of these directions, if any.
pub fn Turns.move_front(edit self, lane: Lane, directions: [Direction]) {
  claim (old self).front(lane) is some(turn)
    and every direction in directions { @has(:only(direction), turn) }
  claim every leads: Leads {
    every turn: Turn {
      @has(leads, turn)
        or not (old self).has(leads, turn)
        or (leads == lane.leads and (old self).front(lane) == turn)
    }
  }

  turn = @lanes[lane].pop(is_before) else panic("the lane has a front")
  for direction in directions { @add(Lane { ..lane, leads: :only(direction) }, turn) }
}

// Which of the lanes' fronts has the next turn.
pub fn choose(fronts: [(Lane, Turn)]) -> (Lane, Turn)? {
  fronts.max_by(((lane, turn)) => (lane.has_begun, turn.expires, -turn.arrival))
}

fn is_before(a: Turn, b: Turn) -> Bool {
  a.expires > b.expires or (a.expires == b.expires and a.arrival < b.arrival)
}
