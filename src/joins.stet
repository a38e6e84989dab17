// Which rooms the placed doors join, and the ways that lead through them.

// A door that has one side leads back to its own room.
data Exit { door: Text, to: Size }

pub type Joins { exits_by_room: List<List<Exit>> }

pub fn Joins.new(rooms: Size) -> Joins { Joins { exits_by_room: List.filled(rooms, List<Exit>()) } }

pub fn Joins.add(edit self, door: Str, near: Size, far: Size) {
  @exits_by_room[near].push(Exit { door, to: far })
  if far != near { @exits_by_room[far].push(Exit { door, to: near }) }
}

// Returns the doors on a shortest way between two rooms of a group.
pub fn Joins.doors_between(self, from: Size, to: Size) -> List<Text> {
  var way_by_room = Map<Size, List<Text>>(), waiting = Deque<Size>()
  way_by_room[from] = []
  waiting.push_back(from)
  while waiting.pop_front() is some(room) and room != to {
    for exit in @exits_by_room[room] {
      if way_by_room.has(exit.to) { continue }
      way_by_room[exit.to] = (copy way_by_room[room]) + [exit.door]
      waiting.push_back(exit.to)
    }
  }

  way_by_room[to]
}

// Returns all the doors of these rooms' group, with the nearest first.
pub fn Joins.doors_around(self, rooms: [Size]) -> List<Text> {
  var doors = Set<Text>(), seen = Set.of(rooms), waiting = Deque<Size>()
  for room in rooms { waiting.push_back(room) }
  while waiting.pop_front() is some(room) {
    for exit in @exits_by_room[room] {
      doors.add(exit.door)
      if seen.has(exit.to) { continue }
      seen.add(exit.to)
      waiting.push_back(exit.to)
    }
  }

  doors.keys()
}

// Returns a room, and all that can be reached from it by entering only rooms that are allowed.
pub fn Joins.rooms_reached(self, from: Size, is_allowed: fn(Size) -> Bool) -> Set<Size> {
  var reached = Set.of([from]), waiting: List<Size> = [from]
  while waiting.pop() is some(room) {
    for exit in @exits_by_room[room] {
      if is_allowed(exit.to) and reached.add(exit.to) { waiting.push(exit.to) }
    }
  }

  reached
}

// Returns the rooms on all the ways from one room to another that enter no room twice. A door
// between those two is on a loop with just these rooms.
pub fn Joins.rooms_between(self, from: Size, to: Size) -> List<Size> {
  if from == to { return [] }
  var walk = Walk { turn_by_room: Map.of_pairs([(from, Size(0))]), kept: [from] }
  if walk.enter(self, to) == 0 { walk.kept } else { [] }
}

// Returns the doors that lead from a room to another, and all the rest of their loops.
pub fn Joins.doors_on_loops(self, room: Size) -> Set<Text> {
  var doors = Set<Text>()
  for first in @exits_by_room[room] {
    rooms = Set.of(@rooms_between(room, first.to))
    for each in rooms {
      exits = @exits_by_room[each].filter(exit => exit.to != each and rooms.has(exit.to))
      doors.extend(exits.map(exit => exit.door))
    }
  }

  doors
}

// A depth-first walk, as in Tarjan's search for the parts of a graph that no one node divides.
type Walk { turn_by_room: Map<Size, Size>, kept: List<Size> }

// Walks on from a room, and drops the rooms that have no way back but through it. Returns the
// earliest turn at which the walk was in a room that these lead back to.
fn Walk.enter(edit self, joins: Joins, room: Size) -> Size {
  turn = @turn_by_room.size
  @turn_by_room[room] = turn
  @kept.push(room)
  var earliest = turn
  for exit in joins.exits_by_room[room] {
    count = @kept.size
    back = (copy @turn_by_room.get(exit.to)) else @enter(joins, exit.to)
    if back >= turn { @kept.truncate(count) }
    earliest = min(earliest, back)
  }

  earliest
}
