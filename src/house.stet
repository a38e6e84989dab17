// Joins rooms at the doors that they share. Rooms that are joined, directly or not, make a group.
import ./doors { Jambs, Range, Side }
import ./fit { Body, Rule }
import ./geometry { Frame, Point, point }
import ./joins { Joins }
import ./notes { Notes, Room }
import ./shake
import ./shapes { Doubt }
import ./sketch
import ./survey { Survey }

pub type Problem =
  | past_end_of_wall
  | sides_disagree
  | out_of_line                         // It was hung before, and its opening came out askew.
  | open_loop(other_doors: List<Text>)  // It doesn't fit with these, even if there are no others.

// `near` is the jamb that the door's offset was measured to, and `beyond` faces it through the
// wall.
pub data Doorway { near: Point, far: Point, beyond: Point }

pub type DoorPlace = placed(Doorway) | conflicting(Problem)

// Groups are numbered from 1, and each has its own origin. A room's position is firm if it doesn't
// depend on an unresolved room, or on a loop of doors that doesn't close.
pub data PlacedRoom {
  group: Size,
  is_firm: Bool,
  was_bent: Bool,
  outline: List<Point>,
  doors: List<DoorPlace>,
  bending_doors: List<Text>,  // These are only listed if bending has left the room in doubt.
}

// The `rectangles` are the rooms that are still just as the old reader has them.
data Group {
  rooms: List<Size> = [],
  rectangles: List<Size> = [],
  points: List<Size> = [],
  rules: List<Rule> = [],
  was_bent: Bool = false,
}

// A door that's in place. `jambs` has a pair for each face of the wall, even if it has one side.
data Hung { sides: List<Side>, jambs: [Jambs; 2] }

type House {
  tolerance: F64,
  surveys: List<Survey>,
  joins: Joins,
  sides_by_door: Map<Text, List<Side>> = Map(),  // in the order of the notes
  points: List<Point> = [],
  first_point_by_room: List<Size> = [],
  group_by_room: List<Size> = [],
  groups: List<Group> = [],
  hung: Map<Text, Hung> = Map(),
  problems: Map<Text, Problem> = Map(),
}

// An unresolved room's shape is a guess. If that leaves a wall that has no length too short for its
// door, this guesses again.
fn outline_for_doors(room: Room, found: Survey) -> List<Point> {
  (taken, guess) = (found.trusted, found.shape.outline)
  needs = room.doors.filter(door => not taken.is_measured(door.start, door.end)).map(door => Rule {
    start: door.start,
    end: door.end,
    axis: :direct,
    low: doors.shortest_wall(door, taken.tolerance),
    high: F64.infinity(),
  })

  if found.shape.doubt is none or fit.all_hold(needs, guess) { return guess }
  taken.settle_within(guess, taken.blur(), needs)
    else shake.find_room(taken, guess, tries: 8, extra: needs)
    else guess
}

// Starts with each room in a group of its own.
fn House.new(notes: Notes, surveys: [Survey]) -> House {
  var house = House { tolerance: F64(notes.tolerance), surveys, joins: Joins(surveys.size) }
  for room, found in surveys {
    first = house.points.size
    outline = outline_for_doors(notes.rooms[room], found)
    house.points.extend(outline)
    house.first_point_by_room.push(first)
    house.group_by_room.push(room)
    is_rectangle = sketch.rectangle(found.trusted) == some(outline)
    house.groups.push(Group {
      rooms: [room],
      rectangles: if is_rectangle { [room] } else { [] },
      points: List.filled_by(outline.size, corner => first + corner),
      rules: found.trusted.rules().map(rule => rule.shifted(first)),
    })

    for door in notes.rooms[room].doors {
      house.sides_by_door.get_or_insert(door.name, []).push(Side(room, door, first, outline.size))
    }
  }

  house
}

fn House.outline(self, points: [Point], room: Size) -> List<Point> {
  first = @first_point_by_room[room]
  points[first..first + @surveys[room].trusted.corners]
}

fn House.is_resolved(self, room: Size) -> Bool { @surveys[room].is_resolved() }

fn House.are_still_rooms(self, points: [Point], rooms: [Size]) -> Bool {
  rooms.all(room => @surveys[room].trusted.could_be_taken_in(@outline(points, room)))
}

fn House.bodies(self, rectangles: [Size]) -> List<Body> {
  rectangles.map(room => {
    first = @first_point_by_room[room]
    Body { pivot: first, handle: first + 2, points: List.filled_by(4, corner => first + corner) }
  })
}

// A way to meet a group's rules, and the rectangles that it leaves as they were.
data Bend { points: List<Point>, rectangles: List<Size> }

fn House.bend_freeing(self, points: [Point], group: Group, freed: [Size]) -> Bend? {
  rectangles = group.rectangles.filter(room => not freed.has(room))
  bent = try fit.satisfy(points, group.rules, @bodies(rectangles))
  if @are_still_rooms(bent, group.rooms) { Bend { points: bent, rectangles } } else { none }
}

// Bends a group to fit a new door between two of its rooms, and spares the rectangles if it can.
fn House.bend(self, points: [Point], group: Group, near: Size, far: Size) -> Bend? {
  if @bend_freeing(points, group, []) is some(bent) { return bent }
  if group.rectangles.is_empty() { return none }
  last_resort = try @bend_freeing(points, group, group.rooms)

  var involved: List<Size> = [near, far]
  if @group_by_room[near] == @group_by_room[far] {
    for name in @joins.doors_between(near, far) {
      involved.extend(@hung[name].sides.map(side => side.room))
    }
  }

  choices: List<List<Size>> = [
    involved.filter(room => not @is_resolved(room)),
    [near],
    [far],
    involved,
  ]

  for freed in choices {
    if @bend_freeing(points, group, freed) is some(bent) { return bent }
  }

  last_resort
}

// It takes more work to find which Problem is behind a door that can't fit.
type Snag = sides_disagree | cannot_fit

// Puts a door in its one or two walls. It moves the second room's group to meet the first, and if
// that isn't enough, it bends the rooms within their tolerance. If it fails, nothing has changed.
fn House.hang(edit self, sides: [Side]) fails Snag {
  widths = sides.map(side => Int(side.door.width))
  depths = sides.map(side => Int(side.door.depth))
  width = Range.common(widths, @tolerance) else fail Snag.sides_disagree
  depth = Range.common(depths, @tolerance) else fail Snag.sides_disagree
  width_mm = F64(widths.sum()) / F64(sides.size)
  depth_mm = F64(depths.sum()) / F64(sides.size)

  near = sides[0]
  far = sides[sides.size - 1]
  here = Jambs { first: @points.size, second: @points.size + 1 }
  beyond = Jambs { first: @points.size + 2, second: @points.size + 3 }
  frame = near.frame(@points, width_mm)
  var points = copy @points
  for (x, y) in [(0.0, 0.0), (width_mm, 0.0), (width_mm, -depth_mm), (0.0, -depth_mm)] {
    points.push(frame.to_world(point(x, y)))
  }

  var rules = near.wall_rules(here, width, @tolerance) + near.depth_rules(here, beyond, depth)
  if sides.size == 2 { rules.append(far.wall_rules(beyond, width, @tolerance)) }

  (id, far_id) = (@group_by_room[near.room], @group_by_room[far.room])
  var group = copy @groups[id]
  if far_id != id {
    from = far.frame(@points, width_mm)
    to = Frame { origin: points[beyond.first], axis: -frame.axis }
    for each in @groups[far_id].points { points[each] = to.to_world(from.to_local(points[each])) }
    group.absorb(@groups[far_id])
  }

  group.points.extend([here.first, here.second, beyond.first, beyond.second])
  group.rules.extend(rules)
  if not fit.all_hold(rules, points) {
    bent = @bend(points, group, near.room, far.room) else fail Snag.cannot_fit
    points = bent.points
    group.rectangles = bent.rectangles
    group.was_bent = true
  }

  for room in group.rooms { @group_by_room[room] = id }
  @groups[far_id] = Group {}
  @groups[id] = group
  @points = points
  @hung[near.door.name] = Hung { sides, jambs: [here, beyond] }
  @joins.add(near.door.name, near.room, far.room)
}

fn Group.absorb(edit self, other: Group) {
  @rooms.extend(other.rooms)
  @rectangles.extend(other.rectangles)
  @points.extend(other.points)
  @rules.extend(other.rules)
  @was_bent = @was_bent or other.was_bent
}

// Resolved rooms are joined first, so that a guess at another room can't put them out of place.
fn House.doors_in_turn(self) -> (List<Text>, List<Text>) {
  var first = List<Text>(), later = List<Text>()
  for name, sides in @sides_by_door {
    if sides.all(side => @is_resolved(side.room)) { first.push(name) } else { later.push(name) }
  }

  (first, later)
}

fn House.in_order(self, names: Set<Text>) -> List<Text> {
  @sides_by_door.keys().filter(name => names.has(name))
}

// Returns the rooms that have any of these doors, in the order of the notes.
fn House.rooms_at(self, names: [Text]) -> List<Size> {
  Set.of(names.flat_map(name => @sides_by_door[name].map(side => side.room))).keys().sorted()
}

// Whether a door would be placed, if the notes had no doors but it and these `others`.
fn House.fits_with(self, notes: Notes, name: Str, others: [Text]) -> Bool {
  kept = others + [name]
  rooms = @rooms_at(kept)
  fewer = rooms.map(i => {
    Room { ..notes.rooms[i], doors: notes.rooms[i].doors.filter(door => kept.has(door.name)) }
  })

  var house = House(Notes { tolerance: notes.tolerance, rooms: fewer }, rooms.map(i => @surveys[i]))
  (first, later) = house.doors_in_turn()
  for each in first + later {
    house.hang(copy house.sides_by_door[each]) catch _ {}
    if each == name { break }
  }

  house.hung.has(name)
}

// Trying without each door in turn is too slow for more than this.
const max_doors_to_sift = 40

// Returns some doors that are enough to keep this one from closing its loop. Those on the shortest
// way round may not be, if another loop has bent the rooms.
fn House.doors_at_odds(self, notes: Notes, name: Str, near: Size, far: Size) -> List<Text> {
  way = @joins.doors_between(near, far)
  if not @fits_with(notes, name, way) { return way }

  // A door that isn't placed may still have changed the guess at its room's shape.
  var nearby = Set.of(@joins.doors_around([near, far]))
  for room in @groups[@group_by_room[near]].rooms {
    nearby.extend(notes.rooms[room].doors.map(door => door.name))
  }

  candidates = nearby.keys().filter(each => each != name)
  var count = 2 * way.size
  while count < candidates.size and @fits_with(notes, name, candidates[..count]) { count *= 2 }
  var others = copy candidates.first_items(count)
  if others.size > max_doors_to_sift { return others }
  for i in reverse 0..others.size {
    fewer = others[..i] + others[i + 1..]
    if not fewer.is_empty() and not @fits_with(notes, name, fewer) { others = fewer }
  }

  others
}

// A door's wall may only be too short because the other doors of its loop have bent the room.
fn House.why_no_fit(self, notes: Notes, name: Str) -> Problem {
  [near, far] = @sides_by_door[name] else return :past_end_of_wall
  is_loop_at_fault = @group_by_room[near.room] == @group_by_room[far.room]
    and ([near, far].all(side => side.fits(@points, @tolerance)) or @fits_with(notes, name, []))
  if not is_loop_at_fault { return :past_end_of_wall }
  :open_loop(@in_order(Set.of(@doors_at_odds(notes, name, near.room, far.room))))
}

// A door that's already known to be misplaced is left out.
fn House.hang_or_reject(edit self, notes: Notes, name: Str) {
  if @problems.has(name) { return }
  @hang(copy @sides_by_door[name]) catch snag {
    @problems[name] = match snag {
      :sides_disagree => :sides_disagree
      :cannot_fit => @why_no_fit(notes, name)
    }
  }
}

// The slip may be in any door of a loop that doesn't close, or in one that bent its rooms.
fn House.rooms_in_open_loops(self) -> Set<Size> {
  var rooms = Set<Size>()
  for name, problem in @problems {
    sides = @sides_by_door[name]
    match problem {
      :past_end_of_wall | :sides_disagree => continue
      :out_of_line => rooms.add(sides[0].room)
      :open_loop(others) => rooms.extend(@rooms_at(others))
    }

    rooms.extend(@joins.rooms_between(sides[0].room, sides[sides.size - 1].room))
  }

  rooms
}

// Bending leaves some lengths at the very edge of their tolerance, so this shares the error out.
fn House.relax(edit self) {
  for group in @groups {
    if not group.was_bent { continue }
    relaxed = fit.center(@points, group.rules, @bodies(group.rectangles)) else continue
    if @are_still_rooms(relaxed, group.rooms) { @points = relaxed }
  }
}

// The room that gives its group an origin: the first that's resolved, or else the first.
fn House.anchor(self, room: Size) -> Size {
  rooms = @groups[@group_by_room[room]].rooms
  rooms.min_by(each => (not @is_resolved(each), each)) else panic("a room is in its own group")
}

fn House.door_place(self, room: Size, name: Str, frame: Frame) -> DoorPlace {
  if @problems.get(name) is some(problem) { return :conflicting(problem) }
  door = @hung[name]
  face = if door.sides[0].room == room { 0 } else { 1 }
  (own, other) = (door.jambs[face], door.jambs[1 - face])
  (near, far, beyond) = if door.sides[face].is_from_start {
    (own.first, own.second, other.second)
  } else {
    (own.second, own.first, other.first)
  }

  :placed(Doorway {
    near: frame.to_local(@points[near]),
    far: frame.to_local(@points[far]),
    beyond: frame.to_local(@points[beyond]),
  })
}

// Returns the doors that may be why a room had to be bent.
fn House.bending_doors(self, notes: Notes, room: Size) -> List<Text> {
  if @surveys[room].shape.doubt is not some(:bent(_)) { return [] }
  own = Set.of(notes.rooms[room].doors.map(door => door.name))
  @in_order(own.union(@joins.doors_on_loops(room)))
}

fn place_rooms(notes: Notes, surveys: [Survey], misplaced: Set<Text>) -> List<PlacedRoom> {
  var house = House(notes, surveys)
  for name in misplaced { house.problems[name] = :out_of_line }
  (first, later) = house.doors_in_turn()
  for name in first { house.hang_or_reject(notes, name) }
  firm_group = copy house.group_by_room
  for name in later { house.hang_or_reject(notes, name) }
  in_open_loops = house.rooms_in_open_loops()
  house.relax()

  var placed = List<PlacedRoom>(), number_by_anchor = Map<Size, Size>()
  for i, room in notes.rooms {
    anchor = house.anchor(i)
    origin = house.first_point_by_room[anchor]
    frame = Frame(house.points[origin], house.points[origin + 1])
    next_number = number_by_anchor.size + 1
    placed.push(PlacedRoom {
      group: number_by_anchor.get_or_insert(anchor, next_number),
      is_firm: house.is_resolved(i)
        and firm_group[i] == firm_group[anchor]
        and not in_open_loops.any(other => firm_group[other] == firm_group[i]),
      was_bent: house.groups[house.group_by_room[i]].was_bent,
      outline: house.outline(house.points, i).map(corner => frame.to_local(corner)),
      doors: room.doors.map(door => house.door_place(i, door.name, frame)),
      bending_doors: house.bending_doors(notes, i),
    })
  }

  placed
}

// Returns the doubt, if any, that comes of showing a resolved room as it was bent for its doors.
fn doubt_from_bending(found: Survey, placed: PlacedRoom) -> Doubt? {
  if found.shape.doubt is none and placed.was_bent {
    found.doubt_about(placed.outline)
  } else {
    none
  }
}

pub spec fn only_bending_adds_doubt(before: [Survey], after: [Survey]) -> Bool {
  after.size == before.size and every i, found in after {
    found.has_juts_conflict == before[i].has_juts_conflict
      and if before[i].shape.doubt is none {
        found.shape.doubt is none | some(:bent(_))
      } else {
        found.shape.doubt is not none
      }
  }
}

// Places every room, and every door but the `misplaced` ones.
//
// Bending takes a room toward one end of its slack, and so further from the shapes at the other.
// If that leaves it in doubt, its survey is changed to say so, and the house is laid out again,
// since the order of the doors and each group's origin depend on which rooms are resolved.
pub fn lay_out(
  notes: Notes,
  edit surveys: List<Survey>,
  misplaced: Set<Text> = Set(),
) -> List<PlacedRoom> {
  claim only_bending_adds_doubt(old surveys, surveys)
  claim every i, room in result {
    i < surveys.size and doubt_from_bending(surveys[i], room) is none
  }

  loop {
    placed = place_rooms(notes, surveys, misplaced)
    var is_unchanged = true
    for i, room in placed {
      doubt = doubt_from_bending(surveys[i], room) else continue
      surveys[i].shape.doubt = :bent(doubt)
      is_unchanged = false
    }

    if is_unchanged { return placed }
  }
}
