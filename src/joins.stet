// Which rooms the placed doors join, and the ways that lead through them.

// A door that has one side leads back to its own room.
data Exit { door: Text, to: Size }

pub type Joins { exits_by_room: List<List<Exit>> }

pub fn Joins.new(rooms: Size) -> Joins { Joins { exits_by_room: List.filled(rooms, List<Exit>()) } }

pub fn Joins.add(edit self, door: Str, near: Size, far: Size) {
  @exits_by_room[near].push(Exit { door, to: far })
  if far != near { @exits_by_room[far].push(Exit { door, to: near }) }
}

// Returns the doors on a shortest way between two rooms of a group.
pub fn Joins.doors_between(self, from: Size, to: Size) -> List<Text> {
  var way_by_room = Map<Size, List<Text>>(), waiting = Deque<Size>()
  way_by_room[from] = []
  waiting.push_back(from)
  while waiting.pop_front() is some(room) and room != to {
    for exit in @exits_by_room[room] {
      if way_by_room.has(exit.to) { continue }
      way_by_room[exit.to] = (copy way_by_room[room]) + [exit.door]
      waiting.push_back(exit.to)
    }
  }

  way_by_room[to]
}

// Returns all the doors of these rooms' group, with the nearest first.
pub fn Joins.doors_around(self, rooms: [Size]) -> List<Text> {
  var doors = Set<Text>(), seen = Set.of(rooms), waiting = Deque<Size>()
  for room in rooms { waiting.push_back(room) }
  while waiting.pop_front() is some(room) {
    for exit in @exits_by_room[room] {
      doors.add(exit.door)
      if seen.has(exit.to) { continue }
      seen.add(exit.to)
      waiting.push_back(exit.to)
    }
  }

  doors.keys()
}
