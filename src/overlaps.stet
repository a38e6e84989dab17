// Finds what a plan shows on top of something else. That's only reported, and moves nothing.
import ./exact { Position }
import ./floors
import ./notes { Millimeters }
import ./openings
import ./plan { DoorPlan, RoomPlan }

const most_shared_mm2 = 250_000
const most_shared_tolerances = 10

pub data RoomOverlap { first: Text, second: Text, area_mm2: Int }

pub data DoorOverlap { room: Text, first: Text, second: Text, mm: Size }

fn room_overlap(first: RoomPlan, second: RoomPlan) -> RoomOverlap? {
  claim if result is not none { first.group == second.group }

  if first.group != second.group or not is_fixed(first) or not is_fixed(second) { return none }
  area_mm2 = floors.shared_mm2(
    first.corners.map(corner => corner.at),
    second.corners.map(corner => corner.at),
  )

  if area_mm2 <= most_shared_mm2 { return none }
  RoomOverlap { first: first.name, second: second.name, area_mm2 }
}

fn is_fixed(room: RoomPlan) -> Bool { room.status == :resolved and room.is_position_firm }

pub fn of_rooms(rooms: [RoomPlan]) -> List<RoomOverlap> {
  claim every i, first in rooms {
    every j, second in rooms {
      if i < j and room_overlap(first, second) is some(overlap) { result.has(overlap) }
    }
  }

  claim every overlap in result {
    any i, first in rooms {
      any j, second in rooms { i < j and room_overlap(first, second) == some(overlap) }
    }
  }

  // Notes may have very many rooms that aren't joined, so each is only tried against its own group.
  var members_by_group = Map<Size, List<Size>>()
  for i, room in rooms {
    invariant every j in 0..i {
      members_by_group.get(rooms[j].group) is some(members) and members.has(j)
    }

    members_by_group.get_or_insert(room.group, []).push(i)
  }

  var found = List<RoomOverlap>()
  for i, first in rooms {
    invariant every done in 0..i {
      every j, second in rooms {
        if done < j and room_overlap(rooms[done], second) is some(overlap) { found.has(overlap) }
      }
    }

    later = members_by_group[first.group].filter(j => j > i)
    found.append(later.filter_map(j => room_overlap(first, rooms[j])))
  }

  found
}

fn position_of(room: RoomPlan, name: Str) -> Position {
  room.corners.first_where(corner => corner.name == name)?.at
    else panic("a door's wall is in its room")
}

fn are_in_same_wall(a: DoorPlan, b: DoorPlan) -> Bool {
  (a.start == b.start and a.end == b.end) or (a.start == b.end and a.end == b.start)
}

fn door_overlap(
  room: RoomPlan,
  first: DoorPlan,
  second: DoorPlan,
  tolerance: Millimeters,
) -> DoorOverlap? {
  if room.status != :resolved or not are_in_same_wall(first, second) { return none }
  (start, end) = (position_of(room, first.start), position_of(room, first.end))
  mm = openings.shared_mm(try first.opening, try second.opening, start, end)
  if mm <= most_shared_tolerances * tolerance { return none }
  DoorOverlap { room: room.name, first: first.name, second: second.name, mm }
}

pub fn of_doors(room: RoomPlan, tolerance: Millimeters) -> List<DoorOverlap> {
  claim every i, first in room.doors {
    every j, second in room.doors {
      if i < j and door_overlap(room, first, second, tolerance) is some(overlap) {
        result.has(overlap)
      }
    }
  }

  claim every overlap in result {
    any i, first in room.doors {
      any j, second in room.doors {
        i < j and door_overlap(room, first, second, tolerance) == some(overlap)
      }
    }
  }

  var found = List<DoorOverlap>()
  for i, first in room.doors {
    later = room.doors[i + 1..]
    found.append(later.filter_map(second => door_overlap(room, first, second, tolerance)))
  }

  found
}
