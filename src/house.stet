// Joins rooms at the doors that they share. Rooms that are joined, directly or not, make a group.
import ./doors { Jambs, Range, Side }
import ./fit { Body, Rule }
import ./geometry { Frame, Point, point }
import ./joins { Joins }
import ./notes { Notes, Room }
import ./shake
import ./shapes { Doubt }
import ./sketch
import ./survey { Survey }

part blame

// `near` is the jamb that the door's offset was measured to, and `beyond` faces it through the
// wall.
pub data Doorway { near: Point, far: Point, beyond: Point }

pub type DoorPlace = placed(Doorway) | conflicting(Problem)

// Groups are numbered from 1, and each has its own origin. A room's position is firm if it doesn't
// depend on an unresolved room, or on a loop of doors that doesn't close.
pub data PlacedRoom {
  group: Size,
  is_firm: Bool,
  was_bent: Bool,
  outline: List<Point>,
  doors: List<DoorPlace>,
  bending_doors: List<Text>?,  // It's none unless bending has left the room in doubt.
}

// The `rectangles` are the rooms that are still just as the old reader has them.
data Group {
  rooms: List<Size> = [],
  rectangles: List<Size> = [],
  points: List<Size> = [],
  rules: List<Rule> = [],
  was_bent: Bool = false,
}

// A door that's in place. `jambs` has a pair for each face of the wall, even if it has one side.
data Hung { sides: List<Side>, jambs: [Jambs; 2] }

type House {
  tolerance: F64,
  surveys: List<Survey>,
  joins: Joins,
  sides_by_door: Map<Text, List<Side>> = Map(),  // in the order of the notes
  points: List<Point> = [],
  first_point_by_room: List<Size> = [],
  group_by_room: List<Size> = [],
  groups: List<Group> = [],
  hung: Map<Text, Hung> = Map(),
  problems: Map<Text, Problem> = Map(),
}

// An unresolved room's shape is a guess. If that leaves a wall that has no length too short for its
// door, this guesses again.
fn outline_for_doors(room: Room, found: Survey) -> List<Point> {
  (taken, guess) = (found.trusted, found.shape.outline)
  needs = room.doors.filter(door => not taken.is_measured(door.start, door.end)).map(door => Rule {
    start: door.start,
    end: door.end,
    axis: :direct,
    low: doors.shortest_wall(door, taken.tolerance),
    high: F64.infinity(),
  })

  if found.shape.doubt is none or fit.all_hold(needs, guess) { return guess }
  taken.settle_within(guess, taken.blur(), needs)
    else shake.find_room(taken, guess, tries: 8, extra: needs)
    else guess
}

// Starts with each room in a group of its own.
fn House.new(notes: Notes, surveys: [Survey]) -> House {
  var house = House { tolerance: F64(notes.tolerance), surveys, joins: Joins(surveys.size) }
  for room, found in surveys {
    first = house.points.size
    outline = outline_for_doors(notes.rooms[room], found)
    house.points.extend(outline)
    house.first_point_by_room.push(first)
    house.group_by_room.push(room)
    is_rectangle = sketch.rectangle(found.trusted) == some(outline)
    house.groups.push(Group {
      rooms: [room],
      rectangles: if is_rectangle { [room] } else { [] },
      points: List.filled_by(outline.size, corner => first + corner),
      rules: found.trusted.rules().map(rule => rule.shifted(first)),
    })

    for door in notes.rooms[room].doors {
      house.sides_by_door.get_or_insert(door.name, []).push(Side(room, door, first, outline.size))
    }
  }

  house
}

fn House.outline(self, points: [Point], room: Size) -> List<Point> {
  first = @first_point_by_room[room]
  points[first..first + @surveys[room].trusted.corners]
}

fn House.is_resolved(self, room: Size) -> Bool { @surveys[room].is_resolved() }

fn House.are_still_rooms(self, points: [Point], rooms: [Size]) -> Bool {
  rooms.all(room => @surveys[room].trusted.could_be_taken_in(@outline(points, room)))
}

fn House.bodies(self, rectangles: [Size]) -> List<Body> {
  rectangles.map(room => {
    first = @first_point_by_room[room]
    Body { pivot: first, handle: first + 2, points: List.filled_by(4, corner => first + corner) }
  })
}

// A way to meet a group's rules, and the rectangles that it leaves as they were.
data Bend { points: List<Point>, rectangles: List<Size> }

fn House.bend_freeing(self, points: [Point], group: Group, freed: [Size]) -> Bend? {
  rectangles = group.rectangles.filter(room => not freed.has(room))
  bent = try fit.satisfy(points, group.rules, @bodies(rectangles))
  if @are_still_rooms(bent, group.rooms) { Bend { points: bent, rectangles } } else { none }
}

// Bends a group to fit a new door between two of its rooms, and spares the rectangles if it can.
fn House.bend(self, points: [Point], group: Group, near: Size, far: Size) -> Bend? {
  if @bend_freeing(points, group, []) is some(bent) { return bent }
  if group.rectangles.is_empty() { return none }
  last_resort = try @bend_freeing(points, group, group.rooms)

  var involved: List<Size> = [near, far]
  if @group_by_room[near] == @group_by_room[far] {
    for name in @joins.doors_between(near, far) {
      involved.extend(@hung[name].sides.map(side => side.room))
    }
  }

  choices: List<List<Size>> = [
    involved.filter(room => not @is_resolved(room)),
    [near],
    [far],
    involved,
  ]

  for freed in choices {
    if @bend_freeing(points, group, freed) is some(bent) { return bent }
  }

  last_resort
}

// It takes more work to find which Problem is behind a door that can't fit.
type Snag = sides_disagree | cannot_fit

// Puts a door in its one or two walls. It moves the second room's group to meet the first, and if
// that isn't enough, it bends the rooms within their tolerance. If it fails, nothing has changed.
fn House.hang(edit self, sides: [Side]) fails Snag {
  widths = sides.map(side => Int(side.door.width))
  depths = sides.map(side => Int(side.door.depth))
  width = Range.common(widths, @tolerance) else fail Snag.sides_disagree
  depth = Range.common(depths, @tolerance) else fail Snag.sides_disagree
  width_mm = F64(widths.sum()) / F64(sides.size)
  depth_mm = F64(depths.sum()) / F64(sides.size)

  near = sides[0]
  far = sides[sides.size - 1]
  here = Jambs { first: @points.size, second: @points.size + 1 }
  beyond = Jambs { first: @points.size + 2, second: @points.size + 3 }
  frame = near.frame(@points, width_mm)
  var points = copy @points
  for (x, y) in [(0.0, 0.0), (width_mm, 0.0), (width_mm, -depth_mm), (0.0, -depth_mm)] {
    points.push(frame.to_world(point(x, y)))
  }

  var rules = near.wall_rules(here, width, @tolerance) + near.depth_rules(here, beyond, depth)
  if sides.size == 2 { rules.append(far.wall_rules(beyond, width, @tolerance)) }

  (id, far_id) = (@group_by_room[near.room], @group_by_room[far.room])
  var group = copy @groups[id]
  if far_id != id {
    from = far.frame(@points, width_mm)
    to = Frame { origin: points[beyond.first], axis: -frame.axis }
    for each in @groups[far_id].points { points[each] = to.to_world(from.to_local(points[each])) }
    group.absorb(@groups[far_id])
  }

  group.points.extend([here.first, here.second, beyond.first, beyond.second])
  group.rules.extend(rules)
  if not fit.all_hold(rules, points) {
    bent = @bend(points, group, near.room, far.room) else fail Snag.cannot_fit
    points = bent.points
    group.rectangles = bent.rectangles
    group.was_bent = true
  }

  for room in group.rooms { @group_by_room[room] = id }
  @groups[far_id] = Group {}
  @groups[id] = group
  @points = points
  @hung[near.door.name] = Hung { sides, jambs: [here, beyond] }
  @joins.add(near.door.name, near.room, far.room)
}

fn Group.absorb(edit self, other: Group) {
  @rooms.extend(other.rooms)
  @rectangles.extend(other.rectangles)
  @points.extend(other.points)
  @rules.extend(other.rules)
  @was_bent = @was_bent or other.was_bent
}

// Resolved rooms are joined first, so that a guess at another room can't put them out of place.
fn House.doors_in_turn(self) -> List<Text> {
  var first = List<Text>(), later = List<Text>()
  for name, sides in @sides_by_door {
    if sides.all(side => @is_resolved(side.room)) { first.push(name) } else { later.push(name) }
  }

  first + later
}

// A door that's already known to be misplaced is left out.
fn House.hang_or_reject(edit self, notes: Notes, name: Str) {
  if @problems.has(name) { return }
  @hang(copy @sides_by_door[name]) catch snag {
    @problems[name] = match snag {
      :sides_disagree => :sides_disagree
      :cannot_fit => @why_no_fit(notes, name)
    }
  }
}

// Bending leaves some lengths at the very edge of their tolerance, so this shares the error out.
fn House.relax(edit self) {
  for group in @groups {
    if not group.was_bent { continue }
    relaxed = fit.center(@points, group.rules, @bodies(group.rectangles)) else continue
    if @are_still_rooms(relaxed, group.rooms) { @points = relaxed }
  }
}

// The room that gives its group an origin: the first that's resolved, or else the first.
fn House.anchor(self, room: Size) -> Size {
  rooms = @groups[@group_by_room[room]].rooms
  rooms.min_by(each => (not @is_resolved(each), each)) else panic("a room is in its own group")
}

// A position is only firm if resolved rooms alone join it to its group's anchor. A slip in a loop
// that doesn't close could move any of the rooms that are joined so, and then none is firm.
fn House.firm_rooms(self) -> Set<Size> {
  in_open_loops = @rooms_in_open_loops()
  var firm = Set<Size>()
  for group in @groups {
    anchor = @anchor(group.rooms.first() else continue)
    if not @is_resolved(anchor) { continue }
    joined = @joins.rooms_reached(anchor, room => @is_resolved(room))
    if not joined.any(room => in_open_loops.has(room)) { firm.add_all(joined) }
  }

  firm
}

fn House.door_place(self, room: Size, name: Str, frame: Frame) -> DoorPlace {
  if @problems.get(name) is some(problem) { return :conflicting(problem) }
  door = @hung[name]
  face = if door.sides[0].room == room { 0 } else { 1 }
  (own, other) = (door.jambs[face], door.jambs[1 - face])
  (near, far, beyond) = if door.sides[face].is_from_start {
    (own.first, own.second, other.second)
  } else {
    (own.second, own.first, other.first)
  }

  :placed(Doorway {
    near: frame.to_local(@points[near]),
    far: frame.to_local(@points[far]),
    beyond: frame.to_local(@points[beyond]),
  })
}

pub spec fn names_doors_if_bent(placed: PlacedRoom, found: Survey) -> Bool {
  (placed.bending_doors is not none) == (found.shape.doubt is some(:bent(_)))
}

fn place_rooms(notes: Notes, surveys: [Survey], misplaced: Set<Text>) -> List<PlacedRoom> {
  claim every i, room in result { i < surveys.size and names_doors_if_bent(room, surveys[i]) }

  var house = House(notes, surveys)
  for name in misplaced { house.problems[name] = :misplaced }
  for name in house.doors_in_turn() { house.hang_or_reject(notes, name) }
  house.relax()

  firm = house.firm_rooms()
  var placed = List<PlacedRoom>(), number_by_anchor = Map<Size, Size>()
  for i, room in notes.rooms {
    anchor = house.anchor(i)
    origin = house.first_point_by_room[anchor]
    frame = Frame(house.points[origin], house.points[origin + 1])
    next_number = number_by_anchor.size + 1
    placed.push(PlacedRoom {
      group: number_by_anchor.get_or_insert(anchor, next_number),
      is_firm: firm.has(i),
      was_bent: house.groups[house.group_by_room[i]].was_bent,
      outline: house.outline(house.points, i).map(corner => frame.to_local(corner)),
      doors: room.doors.map(door => house.door_place(i, door.name, frame)),
      bending_doors: if surveys[i].is_bent() { house.bending_doors(notes, i) } else { none },
    })
  }

  placed
}

// Returns the doubt, if any, that comes of showing a resolved room as it was bent for its doors.
fn doubt_from_bending(found: Survey, placed: PlacedRoom) -> Doubt? {
  if found.shape.doubt is none and placed.was_bent {
    found.doubt_about(placed.outline)
  } else {
    none
  }
}

pub spec fn only_bending_adds_doubt(before: [Survey], after: [Survey]) -> Bool {
  after.size == before.size and every i, found in after {
    found.has_juts_conflict == before[i].has_juts_conflict
      and if before[i].shape.doubt is none {
        found.shape.doubt is none | some(:bent(_))
      } else {
        found.shape.doubt is not none
      }
  }
}

// Places every room, and every door but the `misplaced` ones.
//
// Bending takes a room toward one end of its slack, and so further from the shapes at the other.
// If that leaves it in doubt, its survey is changed to say so, and the house is laid out again,
// since the order of the doors and each group's origin depend on which rooms are resolved.
pub fn lay_out(
  notes: Notes,
  edit surveys: List<Survey>,
  misplaced: Set<Text> = Set(),
) -> List<PlacedRoom> {
  claim only_bending_adds_doubt(old surveys, surveys)
  claim every i, room in result {
    i < surveys.size and doubt_from_bending(surveys[i], room) is none
  }

  claim every i, room in result { i < surveys.size and names_doors_if_bent(room, surveys[i]) }

  loop {
    placed = place_rooms(notes, surveys, misplaced)
    var is_unchanged = true
    for i, room in placed {
      doubt = doubt_from_bending(surveys[i], room) else continue
      surveys[i].shape.doubt = :bent(doubt)
      is_unchanged = false
    }

    if is_unchanged { return placed }
  }
}
