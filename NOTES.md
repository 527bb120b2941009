# Notes

## Open questions
None.

## Rules that must always hold
1. Every space that my walls enclose is one room, with the floor, paint and baseboard that a tape measure would give.
2. My rooms' floors and my walls' footprints add up exactly to the building's footprint, and so do the figures that I'm shown. The figures for what a room's floor was are each within 0.01 of exact, and add up to its figure in the room list.
3. Two ways of measuring to the same place, in sixteenths or in millimeters, give the same place.
4. When I split a room, its name stays with the larger part. Moving a wall never loses or swaps a name.
5. No door or window ever hangs beyond its wall. A move that would leave one so is refused, and changes nothing.
6. A dragged wall brings its doors and windows along. A drag never loses one, leaves joined walls apart or opens a room to the outside: the only floor that may end up outside is what the dragged walls and their filled corners pass over, even if part of the room is closed off. A drag that's refused changes nothing, and says why.
7. When a size that I type is accepted, the room is a rectangle of exactly that size between faces, with its northwest inside corner where it was. One undo takes the whole change back, and one redo brings it again.
8. A mark never changes what an edit does, or any room's name or figures. Neither `b` nor `B` loses the walls that I marked unless I answer yes.
9. Doing the listed jobs to the marked house gives exactly the remodel's walls, doors and windows. Nothing is missed or listed twice, and nothing that's kept is listed. The work depends only on the two plans, and never on the edits between them.
10. The plan that I saved is the plan that I get back. A save never overwrites or removes a file that can't be read, a plan that isn't this editor's own, or a work.txt or work.svg of mine, with a mark or without one. README.md says how those are told apart, and the limits of that.

## Other rules

### Rooms and their figures
- The footprint is everything within the walls' outside faces. A freestanding wall counts, and an enclosed courtyard is a room. The ground in a doorway is wall, and ground where walls cross counts once.
- Floor areas are shown to 0.01, and rounded so that they add up, so two equal rooms may differ by 0.01. The totals of paint, baseboard and the work's lengths are rounded from their exact sums.
- Paint is every wall face in the room, up to the one ceiling height, less doors and windows. Baseboard stops for doors, but runs under windows.

### Names
- In an even split, the name stays with the part that begins furthest north, and then west.
- When a drag splits a room, the parts are measured as they are afterward, with any floor that the drag gave them. A new room that gets floor from several is a part of the one that gave it most.
- Merged rooms take the larger one's name, but a name that the user gave beats a number.
- A given name whose room was merged away or opened to the outside comes back when a new, nameless room has over half of its floor, unless the user has given that name again since. If several could, the one with the most floor there does, or the latest on a tie.
- Two rooms may have the same name.

### Walls, doors and windows
- The sheet is 1 km across.
- Walls of one thickness that meet end to end become one wall, even if a drag brought them together. Drawing over a wall builds only the part that's new, which may be nothing.
- Parallel walls may touch, but not overlap.
- Knocking out takes the stretch between two junctions, with its doors and windows.
- No edit may leave a door or window blocked by another wall or its corner, overlapping another, or taller than the ceiling. A saved plan that has one against a corner opens and can be edited, but an edit that moves or resizes that one has to clear it.

### Drags and typed sizes
- A drag may not part joined walls, pass through a parallel wall, or lose a room, as when most of the floor that one keeps would join another. Walls are joined if they meet at right angles, or if they're parallel and their ends touch over some width. Walls that butt off center are dragged separately, and may part only if a wall at right angles met both at that joint.
- An attached wall keeps its doors and windows in place as it's stretched. It can't be shortened past nothing, and goes at exactly nothing only if it has no door or window and the walls at its two ends then all touch, by more than a corner.
- A wall that would be shortened away from walls at right angles stops at the center line of the first, or stays put if it's already short of that line. A joint that only passes to the next wall in the same line stops nothing. A drag past the stopped wall's other end is refused, unless another wall carries on from there.
- At a short jog, a wall's end may be within both the dragged wall and a parallel one that stays. That end stays if it reaches the center line of the one that stays, or if the jog runs on from it toward the dragged wall's. So a partition or a fence in line with the jog isn't pulled along either.
- `s` takes no room with a stub or a freestanding wall in it, and can't move a side that's two flush walls off center. A size is refused if it would split the room and leave the name with the other part, or if it only works with the south wall moved first.

### The mark and the work
- A mark holds the walls, doors, windows, ceiling and room names. `b` is refused with no walls, and `B` and `v` with no mark. Marking a plan that hasn't been edited since its mark adds no step to undo.
- A door or window is kept if both plans have it with the same kind, place and size, wholly in kept wall. The ceiling's height is no job.
- The work list has no total lengths if there's no work. Marked rooms that share a name are listed apart, and those that give equal floor are in the marked room list's order. A sliver of floor that rounds to 0.00 is still listed.
- The work view is on at the start and after `b`. Which view is on isn't saved or undone.
- In the work view, a cell that a job shares with a kept wall shows the kept wall, but a job that would be wholly hidden gets one cell. A room's label moves clear of walls that are going. The legend is under the totals if there's space.
- The cursor ignores walls that are going, though `f` takes it to them if there are no others.

### The editor and the pictures
- Spaces around an answer are ignored.
- Switching units, even by undo, resets the sizes for new walls, doors and windows.
- Undo goes back to when the program started.
- In plan.svg, a name that's too wide for its room is turned, a door's tag may change sides, and labels that would still overlap are made smaller.
- In work.svg, no label is made smaller. A job's number, or a name that doesn't fit in its room, goes in clear space nearby with a line to its place. The picture grows with the number of jobs and rooms, and lists the jobs below.

### Files
- Only one editor can have a folder open.
- A new plan isn't started in a folder that already has a plan.svg or rooms.txt. Beside a plan.json, both are rewritten.
- A wall that's still being drawn or dragged isn't saved.
- If the last save fails, for any reason, the plan is printed and the exit code is 1. But quitting with no edit since the last save writes and prints nothing, and exits with 0, even if plan.json has been replaced.
- The program's work files are removed only by a save that takes the mark out of plan.json. Any that are beside a plan with no mark, as after a restored backup, stay until the next mark rewrites them.
- A work.txt or work.svg that's a folder, a broken link or can't be read is the user's.
- A plan from when lengths were whole micrometers is saved in the new unit as soon as it's opened, and the earlier program can't read it after that. Back then, both faces of a wall of an odd number of them, such as 4 5/8", were half a micrometer too far east or south. They're now exact, and whatever was lined up with one moves that half with it, so that no room opens. A figure that was just at a rounding tie may then be shown the other way, and an end that was in line with both such a face and another wall's center line gets a dimension of 0.
