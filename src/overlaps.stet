// Finds what a plan shows on top of something else. That's only reported, and moves nothing.
import ./floors
import ./plan { RoomPlan }

const most_shared_mm2 = 250_000

pub data RoomOverlap { first: Text, second: Text, area_mm2: Int }

fn room_overlap(first: RoomPlan, second: RoomPlan) -> RoomOverlap? {
  if first.group != second.group or not is_fixed(first) or not is_fixed(second) { return none }
  area_mm2 = floors.shared_mm2(
    first.corners.map(corner => corner.at),
    second.corners.map(corner => corner.at),
  )

  if area_mm2 <= most_shared_mm2 { return none }
  RoomOverlap { first: first.name, second: second.name, area_mm2 }
}

fn is_fixed(room: RoomPlan) -> Bool { room.status == :resolved and room.is_position_firm }

pub fn of_rooms(rooms: [RoomPlan]) -> List<RoomOverlap> {
  var found = List<RoomOverlap>()
  for i, first in rooms {
    found.append(rooms[i + 1..].filter_map(second => room_overlap(first, second)))
  }

  found
}
