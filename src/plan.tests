// The tests of a plan that are about one subject, such as juts, are in subjects/.
import random
import ./fit
import ./notes { Notebook }
import ./samples
import ./wild_notes { wild_notes }
import ./shapes

fn check_wild_notes(seed: Int) {
  var rng = random.new(seed)
  for room in Plan.of(Notebook.load(wild_notes(edit rng))).rooms {
    expect room.area_mm2 >= 0
    expect room.doors.all(door => (door.conflicts() > 0) == (door.conflict is not none))
    if room.status == :resolved { expect room.lengths.size >= 2 * room.corners.size - 3 }

    // Each length that conflicts is one to measure again.
    for each in room.lengths {
      expect each.length.verdict == :matched or room.measure_next.any(next => {
        Set.of([next.start, next.end]) == Set.of([each.start, each.end])
      })
    }
  }
}

test "any notes that load have a plan" (seed: u32) { check_wild_notes(seed) }

// Both doors only fit if the short walls are as long as they can be, which lifts C away from A-B.
test "a room is judged by the shape that's shown, after it's bent for its doors" {
  nook = "room nook A B C\nwall A B 4000\nwall B C 2039\nwall C A 2024\n"
  expect Plan.of(Notebook.load(nook)).is_settled()

  notes = Notebook.load("{nook}door d B C 1352 700 100\ndoor e C A 1335 700 100")
  room = Plan.of(notes).rooms[0]
  shown = room.corners.map(each => {
    geometry.point(F64(each.at.x.units) / 10.0, F64(each.at.y.units) / 10.0)
  })

  lowest = samples.outline_of([(0, 0), (4005, 0), (1995, 312)])
  taken = Readings.of(notes.rooms[0], notes.tolerance)
  expect fit.all_hold(taken.rules(), lowest) and not shapes.is_same(taken, shown, lowest)
  expect room.status == :unresolved and not room.is_position_firm and room.conflicts() == 0
}

// Such a tolerance lets an opening shrink to nothing, so that the rooms can swivel on it.
test "a door whose rooms would be turned away from each other is a conflict" {
  notes = Notebook.load("""
    tolerance 1000000
    room r0 0 1 2 3
    door d0 0 3 1000 1 300
    door d1 3 2 0 700 300
    room r1 0 1 2
    wall 0 1 700
    wall 1 0 1000
    wall 1 2 1414
    wall 0 1 1
    wall 2 1 1000
    door d1 2 1 100 700 300
    door d2 2 1 0 700 300
    room r2 0 1 2 3 4
    diagonal 0 2 2001
    diagonal 3 0 3000
    diagonal 1 4 1414
    door d2 3 2 1000 1 0
    door d0 2 3 1000 1 300
    """)

  rejected = Plan.of(notes).rooms.flat_map(room => room.doors.filter(door => door.conflicts() > 0))
  expect rejected.size == 2 and rejected[0].name == rejected[1].name
  expect rejected.all(door => door.conflict == some(describe(:misplaced)))
}

test "a room that the search failed stays unresolved, but its juts are judged as it's shown" {
  notes = Notebook.load("room attic A B C\nwall A B 3000\nwall B C 4000\nwall C A 5000\njuts")
  found = survey.survey(Readings.of(notes.rooms[0], notes.tolerance))
  room = room_plans(notes, [Survey { ..found, has_juts_conflict: true }], Set(), Map(), none)[0]
  expect not room.has_juts_conflict() and room.remark == some(:dead_end(:nothing_helps))
  expect room.reason == some(:too_many_to_try)
}
