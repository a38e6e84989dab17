# Notes

## Rules that must always hold
1. Every length that I wrote down is matched by the plan within the tolerance, or is listed as
   conflicting.
2. If my lengths and juts allow a room more than one shape, it's marked unresolved.
3. My measurements come back exactly as I wrote them, in whole millimeters, and my notes are never
   changed.
4. If the old reader's rectangle matches all of a room's lengths, the room keeps that shape and
   area, unless a door doesn't fit while every such room is kept, or it gives way to a shape that
   agrees with the room's juts.
5. Rooms that share a door meet at that door, or the door is listed as conflicting.
6. An unresolved room always tells me what to measure or look at next, or says that nothing would
   help, or that the other diagonals look hidden or too long. It only says that nothing is left,
   unless a blocked diagonal is cleared, if every diagonal is measured or blocked.
7. Loading my notes and saving them loses no entry and no comment.
8. The exit status is 0 exactly when a plan is printed with every room resolved, every length matched
   and no overlap. `--help` asks for no plan, and exits with 0.
9. Every overlap, as README.md defines it, is listed once, and nothing else is.
10. Every room is shown with the juts that I noted, or that line is listed as conflicting and the
    room is unresolved.
11. I'm never asked for a diagonal that I haven't measured if I noted it as blocked, or if it's longer
    than `--tape` in the plan as shown.
12. The tape's length changes only the advice. Positions, areas, conflicts, overlaps, which rooms are
    resolved and the exit status are as they are without it.
13. No position that depends on a loop that doesn't close is shown as firm.
14. If one misread door is a house's only slip, and a loop doesn't close, that door is named, unless
    a room's shape is only a guess. A good door may then be blamed, and the misread one go unnamed.
15. The doors that a door "doesn't line up with" fail to fit with it, even if every other door is left
    out.

## Other rules
### Shapes
- Only triangles resolve a room. One that's rigid in some other way, or that only its doors would
  hold in shape, is unresolved. So are four walls without a diagonal, even if opposite walls are equal.
- To compare two shapes, one is laid on the other along the room's longest span. They differ if a
  corner moves along or across it by ten tolerances. Slack adds up in a large room, so slack alone
  may move a corner by 1% of that span if that's more. Two ways to fold a room, or to explain a
  conflict, never get that 1%. Every shape is compared with the one that's shown, so two others may
  be up to twice as far apart.
- The old reader's rectangle matches a diagonal if its own is at most a quarter of a millimeter past
  the tolerance. Any more could become a conflict once the room is turned to meet a door, so such a
  room is fitted.
- Corners that are listed clockwise give a mirror image, which no length can reveal.

### Lengths that conflict
- Readings of one length that disagree are settled first, however many there are. The most that
  agree are kept, and the room's other lengths decide up to six ties.
- If that isn't enough, and a room has more than two wrong lengths, or more than one among over 40,
  lengths are kept in the order of the notes for as long as they fit. The room is unresolved, and
  all are to be measured again.
- When several lengths could be the wrong one, the one that would be least wrong is marked as
  conflicting, and all of them are listed to be measured again, even one that's noted as blocked. A
  length is only cleared if the others conflict without it, in a part of the room that triangles hold.
  So the list may have some that can't really be the cause.
- A room with a conflict is resolved if every way of setting aside the fewest lengths allows only the
  shape that's shown. The conflict is still listed.
- A diagonal that could only be taken through a wall is set aside and pointed out, even if its
  length matches. If the room is unresolved, that's only given as a possibility. The juts don't shift
  the blame from one that matches to another length. Their line conflicts instead, and both lengths
  are listed to be measured again.

### Juts
- A corner's distance from the line through its neighbors is judged as shown, to the nearest
  millimeter, as lengths are. So a sliver counts as agreeing with the juts. Four walls of a rectangle
  with `juts C` are shown squashed until C is nearly straight, and the line conflicts once a diagonal
  is taken.
- If a `juts` line conflicts, the reason given is always that one, even if the room has another.
- The line also conflicts if the search misses every shape that agrees. If doors then bend the room
  into one, the line doesn't conflict, but the room stays unresolved.

### Doors
- A door joins nothing, and all of its lengths conflict, if it runs past its wall, its sides disagree,
  it can't close a loop, or it only fits a shape that disagrees with the juts. The same goes if its
  opening comes out off its wall or turned away from the room beyond, which can happen if the tolerance
  is near the door's width, so that rooms swivel.
- Doors are placed in the order of the notes, with those of unresolved rooms last, so a loop's last
  door takes the blame. It isn't said to run past its wall if it would fit there by itself.
- That door's message names the others on the shortest way round, if it doesn't fit with those alone.
  If it does, more are taken, nearest first, and then any that aren't needed are dropped, unless there
  are over 40. So a door that isn't on the loop may be named, if it bent a room that is.
- Doors are named in the order that the notes first mention them.
- A room depends on a loop that doesn't close if it's on any loop with the door that's blamed, or has
  a door that's named, or is joined to such a room through resolved rooms alone. That goes for the room
  that gives the group its origin too.
- An unresolved room is shown with its unmeasured walls long enough for their doors, if it can be,
  and may be bent for them. No other shape is tried for a door.
- If a door doesn't fit while every rectangle is kept, the first of these that's enough is bent: the
  unresolved rooms at the door or in its loop, one of its own rooms, all of the rooms at the door or
  in its loop, or the whole group.
- If doors only fit by bending a room, other shapes are compared with the bent one. Doors don't
  count toward ruling those out, so the room may then be unresolved. Its row of doors to measure again
  has all of its own, even one that has one side or isn't placed, and it gets that row even if its juts
  conflict too. A loop through it enters no room twice.

### Advice
- A suggested diagonal is clear of the walls in a shape that the room might have, which may not be
  the true one.
- If every way to divide a room into triangles has a diagonal that's blocked or beyond the tape, the
  other sides of the best way are offered, and then a diagonal that crosses those, if it would hold a
  loose corner.
- If no length would clearly tell an unresolved room's shapes apart, all that are left to take are
  listed, as ones that may help a little. Those are the ones in sight in the shape that's shown.
- A room with nothing to measure blames the tape just if it would have advice without `--tape`.
  Otherwise, if it has no blocked diagonal, it says that no other length would help, even if some
  unmeasured ones are out of sight in the shape that's shown.
- The optional check goes by which corners a room's readings join, and not by their lengths. Doors and
  juts check nothing, and a length that's read twice is checked. Which check is longest goes by the
  room's own lengths, before any door bends it. It may be a wall that has no length, however short the
  tape, but a wall never takes the place of a diagonal that's too long. It's offered even if one of the
  room's doors is to be measured again.

### Overlaps
- Overlaps of rooms are listed first, and then those of doors, room by room. Names and pairs follow
  the order of the notes. Doors that overlap on both sides of a wall are listed for each room, in the
  order that it has them.
- What two doors share is measured along their wall, and counts even if the room's position is
  provisional. An exact half is rounded up, there and in the floor that's shared.

### The command and the notebook
- If `--tape` is given twice, only the last is read.
- A plan that reaches over 100 km from its origin is refused.
- The Python module loads and saves notes with no rooms, though the command refuses them.
- Saving writes the tolerance first. A room's lengths are followed by its juts, its blocked diagonals
  and then its doors. Comments move with them.
- In Python, comments don't count when entries are compared. So of two equal readings, `list.remove`
  takes the first, with its comments. An entry that's built anew has none.
