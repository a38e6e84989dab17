// Explains why a door isn't placed, or a room is bent, and finds which doors may be at fault.
// Nothing here changes the house.
part of house

pub type Problem =
  | past_end_of_wall
  | sides_disagree
  | misplaced  // It was hung before, and `openings` found it off its wall or facing away.
  | open_loop(other_doors: List<Text>)  // It doesn't fit with these, even if there are no others.

fn House.in_order(self, names: Set<Text>) -> List<Text> {
  @sides_by_door.keys().filter(name => names.has(name))
}

// Returns the rooms that have any of these doors, in the order of the notes.
fn House.rooms_at(self, names: [Text]) -> List<Size> {
  Set.of(names.flat_map(name => @sides_by_door[name].map(side => side.room))).keys().sorted()
}

// Whether a door would be placed, if the notes had no doors but it and these `others`.
fn House.fits_with(self, notes: Notes, name: Str, others: [Text]) -> Bool {
  kept = others + [name]
  rooms = @rooms_at(kept)
  fewer = rooms.map(i => {
    Room { ..notes.rooms[i], doors: notes.rooms[i].doors.filter(door => kept.has(door.name)) }
  })

  var house = House(Notes { tolerance: notes.tolerance, rooms: fewer }, rooms.map(i => @surveys[i]))
  for each in house.doors_in_turn() {
    house.hang(copy house.sides_by_door[each]) catch _ {}
    if each == name { break }
  }

  house.hung.has(name)
}

// Trying without each door in turn is too slow for more than this.
const max_doors_to_sift = 40

// Returns some doors that are enough to keep this one from closing its loop. Those on the shortest
// way round may not be, if another loop has bent the rooms.
fn House.doors_at_odds(self, notes: Notes, name: Str, near: Size, far: Size) -> List<Text> {
  way = @joins.doors_between(near, far)
  if not @fits_with(notes, name, way) { return way }

  // A door that isn't placed may still have changed the guess at its room's shape.
  var nearby = Set.of(@joins.doors_around([near, far]))
  for room in @groups[@group_by_room[near]].rooms {
    nearby.extend(notes.rooms[room].doors.map(door => door.name))
  }

  candidates = nearby.keys().filter(each => each != name)
  var count = 2 * way.size
  while count < candidates.size and @fits_with(notes, name, candidates[..count]) { count *= 2 }
  var others = copy candidates.first_items(count)
  if others.size > max_doors_to_sift { return others }
  for i in reverse 0..others.size {
    fewer = others[..i] + others[i + 1..]
    if not fewer.is_empty() and not @fits_with(notes, name, fewer) { others = fewer }
  }

  others
}

// A door's wall may only be too short because the other doors of its loop have bent the room.
fn House.why_no_fit(self, notes: Notes, name: Str) -> Problem {
  [near, far] = @sides_by_door[name] else return :past_end_of_wall
  is_loop_at_fault = @group_by_room[near.room] == @group_by_room[far.room]
    and ([near, far].all(side => side.fits(@points, @tolerance)) or @fits_with(notes, name, []))
  if not is_loop_at_fault { return :past_end_of_wall }
  :open_loop(@in_order(Set.of(@doors_at_odds(notes, name, near.room, far.room))))
}

// The slip may be in any door of a loop that doesn't close, or in one that bent its rooms.
fn House.rooms_in_open_loops(self) -> Set<Size> {
  var rooms = Set<Size>()
  for name, problem in @problems {
    sides = @sides_by_door[name]
    match problem {
      :past_end_of_wall | :sides_disagree => continue
      :misplaced => rooms.add(sides[0].room)
      :open_loop(others) => rooms.extend(@rooms_at(others))
    }

    rooms.extend(@joins.rooms_between(sides[0].room, sides[sides.size - 1].room))
  }

  rooms
}

// Returns the doors that may be why a room had to be bent.
fn House.bending_doors(self, notes: Notes, room: Size) -> List<Text> {
  own = Set.of(notes.rooms[room].doors.map(door => door.name))
  @in_order(own.union(@joins.doors_on_loops(room)))
}
