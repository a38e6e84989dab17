# Notes

## Rules that must always hold
1. Every length that I wrote down is matched by the plan within the tolerance, or is listed as
   conflicting.
2. If my lengths and juts allow a room more than one shape, it's marked unresolved.
3. My measurements come back exactly as I wrote them, in whole millimeters, and my notes are never
   changed.
4. If the old reader's rectangle matches all of a room's lengths, the room keeps that shape and
   area, unless a door doesn't fit while every such room is kept, or it gives way to a shape that
   agrees with the room's juts.
5. Rooms that share a door meet at that door, or the door is listed as conflicting.
6. An unresolved room always tells me what to measure or look at next, or says that nothing would
   help, or that the other diagonals look hidden or too long. It only says that nothing is left,
   unless a blocked diagonal is cleared, if every diagonal is measured or blocked.
7. Loading my notes and saving them loses no entry and no comment.
8. The exit status is 0 exactly when a plan is printed with every room resolved, every length matched
   and no overlap. `--help` asks for no plan, and exits with 0.
9. Every overlap, as README.md defines it, is listed once, and nothing else is.
10. Every room is shown with the juts that I noted, or that line is listed as conflicting and the
    room is unresolved.
11. I'm never asked for a diagonal that I noted as blocked and haven't measured.
12. With `--tape`, I'm never asked for a diagonal that I haven't measured and that's longer than the
    tape in the plan as shown.
13. The tape's length changes only the advice. Positions, areas, conflicts, overlaps, which rooms are
    resolved and the exit status are as they are without it.
14. If one misread door is a house's only slip, and a loop doesn't close, that door is named, unless
    a room's shape is only a guess. A good door may then be blamed, and the misread one go unnamed.
15. The doors that a door "doesn't line up with" fail to fit with it, even if every other door is left
    out.
16. No position that depends on a loop that doesn't close is shown as firm.

## Other rules
- The tolerance is 5 mm unless the notes say otherwise.
- A corner-to-corner distance always lies inside the room, since a tape can't pass through a wall.
- To compare two shapes, one is laid on the other along the room's longest span. They differ if a
  corner moves along or across it by ten tolerances. Slack adds up in a large room, so slack alone
  may move a corner by 1% of that span if that's more. Two ways to fold a room, or to explain a
  conflict, never get that 1%. Every shape is compared with the one that's shown, so two others may
  be up to twice as far apart.
- A room with a conflict is resolved if every way of setting aside the fewest lengths allows only the
  shape that's shown. The conflict is still listed.
- The old reader's rectangle matches a diagonal if its own is at most a quarter of a millimeter past
  the tolerance. Any more could become a conflict once the room is turned to meet a door, so such a
  room is fitted.
- Four walls without a diagonal are unresolved, even if opposite walls are equal.
- Only triangles resolve a room. One that's rigid in some other way, or that only its doors would
  hold in shape, is unresolved.
- When several lengths could be the wrong one, the one that would be least wrong is marked as
  conflicting, and all of them are listed to be measured again. A length is only cleared if the
  others conflict without it, in a part of the room that triangles hold. So the list may have some
  that can't really be the cause.
- Readings of one length that disagree are settled first, however many there are. The most that
  agree are kept, and the room's other lengths decide up to six ties.
- If that isn't enough, and a room has more than two wrong lengths, or more than one among over 40,
  lengths are kept in the order of the notes for as long as they fit. The room is unresolved, and
  all are to be measured again.
- A diagonal that could only be taken through a wall is set aside and pointed out, even if its
  length matches. If the room is unresolved, that's only given as a possibility.
- A door that runs past its wall, whose sides disagree, or that can't close a loop, joins nothing,
  and all of its lengths conflict. Doors are placed in the order of the notes, with those of
  unresolved rooms last, so a loop's last door takes the blame.
- That door's message names the others on the shortest way round, if it doesn't fit with those alone.
  If it does, more are taken, nearest first, and then any that aren't needed are dropped, unless there
  are over 40. So a door that isn't on the loop may be named, if it bent a room that is.
- A door that would close a loop isn't said to run past its wall if it would fit there by itself.
- A room depends on a loop that doesn't close if it's on any loop with the door that's blamed, or has
  a door that's named, or is joined to such a room through resolved rooms alone. That goes for the room
  that gives the group its origin too.
- Doors are named in the order that the notes first mention them.
- A door also joins nothing, and conflicts, if its opening comes out off its wall or turned away
  from the room beyond. That can happen if the tolerance is near the door's width, so that rooms
  swivel.
- An unresolved room is shown with its unmeasured walls long enough for their doors, if it can be,
  and may be bent for them. No other shape is tried for a door, so a door's conflict may go away
  once the room is resolved.
- If a door doesn't fit while every rectangle is kept, the first of these that's enough is bent: the
  unresolved rooms at the door or in its loop, one of its own rooms, all of the rooms at the door or
  in its loop, or the whole group.
- If doors only fit by bending a room, other shapes are compared with the bent one. Doors don't
  count toward ruling those out, so the room may then be unresolved.
- Such a room is told to measure all of its own doors again, even one that has one side or isn't
  placed. A loop through it has only placed doors, and enters no room twice. It gets that row even if
  its juts conflict too.
- A corner's distance from the line through its neighbors is judged as shown, to the nearest
  millimeter, as lengths are.
- If a `juts` line conflicts, the reason given is always that one, even if the room has another.
- A `juts` line also conflicts if the search misses every shape that agrees. If doors then bend the
  room into one, the line doesn't conflict, but the room stays unresolved.
- A door that only fits a shape that disagrees with the juts conflicts.
- The juts don't shift the blame from a diagonal that passes through a wall to another length, if that
  diagonal's length matches. The line conflicts instead, and both lengths are listed to be measured
  again.
- A sliver counts as agreeing with the juts. Four walls of a rectangle with `juts C` are shown
  squashed until C is nearly straight. The line conflicts once a diagonal is taken.
- Whether a room could flex without a reading goes by which corners its readings join, and not by
  their lengths. Doors and juts check nothing, and a length that's read twice is checked.
- The optional check is never a length that has a reading, so a room of three corners gets none. It's
  offered even if one of the room's doors is to be measured again. Which is longest goes by the room's
  own lengths, before any door bends it.
- The optional check may be a wall that has no length, however short the tape. But a diagonal that's
  too long only gives way to another diagonal, or to no check.
- A blocked diagonal counts as measured even if its reading conflicts, so I may be asked for it again.
- If every way to divide a room into triangles has a diagonal that's blocked or beyond the tape, the
  other sides of the best way are offered, and then a diagonal that crosses those, if it would hold a
  loose corner.
- A room with nothing to measure only blames the tape if it would have advice without `--tape`. It says
  the same whether or not it has blocked diagonals.
- Otherwise, if it has no blocked diagonal, it says that no other length would help, even if some
  unmeasured ones are out of sight in the shape that's shown.
- If `--tape` is given twice, only the last is read.
- If no length would clearly tell an unresolved room's shapes apart, all that are left to take are
  listed, as ones that may help a little. Those are the ones in sight in the shape that's shown.
- A suggested diagonal is clear of the walls in a shape that the room might have, which may not be
  the true one.
- Corners that are listed clockwise give a mirror image, which no length can reveal.
- Overlaps of rooms are listed first, and then those of doors, room by room. Names and pairs follow
  the order of the notes. Doors that overlap on both sides of a wall are listed for each room, in the
  order that it has them.
- What two doors share is measured along their wall. It counts even if the room's position is
  provisional.
- An exact half is rounded up, in the floor or the wall that's shared.
- A plan that reaches over 100 km from its origin is refused.
- Notes with no rooms are refused too, though the Python module loads and saves them.
- Saving writes the tolerance first. A room's lengths are followed by its juts, its blocked diagonals
  and then its doors. Comments move with them.
- In Python, comments don't count when entries are compared. So of two equal readings, `list.remove`
  takes the first, with its comments. An entry that's built anew has none.
