# Notes

## Open questions
None.

## Rules that must always hold
1. My rooms' floors and my walls' footprints add up exactly to the building's footprint, and so do the figures that I'm shown.
2. Every space that my walls enclose is one room, with the floor, paint and baseboard that a tape measure would give.
3. When I split a room, its name stays with the larger part. Moving a wall never loses or swaps a name.
4. No door or window ever hangs beyond its wall. A move that would leave one so is refused, and changes nothing.
5. When I drag a wall, its doors and windows come along. A drag never leaves joined walls apart, or loses a door or window. One that's refused changes nothing, and says why.
6. The plan that I saved is the plan that I get back, and a file that can't be read is never overwritten.
7. A drag never opens a room to the outside. It's refused if any floor would end up outside, other than what the dragged walls and the corners that they fill pass over. Closing off a part of the room makes no difference.
8. Doing the listed jobs to the marked house gives exactly the remodel's walls, doors and windows. Nothing is missed or listed twice, and nothing that's kept is listed.
9. The work depends only on the two plans, and never on the edits between them.
10. A mark never changes what an edit does, or any room's name or figures.
11. The figures for what a room's floor was are each within 0.01 of exact, and add up to its figure in the room list.
12. A work.txt or work.svg that I put in the folder is never overwritten or removed, with a mark or without one. README.md gives the rule that tells it from the program's, and that rule's limit.
13. Whenever a size that I type for a room is accepted, that room is a rectangle of exactly that size between faces, with its northwest inside corner where it was.
14. One undo takes the whole of that change back, and one redo brings it again.
15. Neither `b` nor `B` loses the walls that I marked unless I answer yes.
16. A save never overwrites or removes a plan or a work file that isn't this editor's own, within the limit that README.md gives.
17. Two ways of measuring to the same place, in sixteenths or in millimeters, give the same place.

## Other rules
- Every wall runs east-west or north-south.
- The sheet is 1 km across.
- The footprint is everything within the walls' outside faces. A freestanding wall counts, and an enclosed courtyard is a room.
- The ground in a doorway is wall, and not floor. Ground where walls cross counts once.
- Floor areas are shown to 0.01, and rounded so that they add up, so two equal rooms may differ by 0.01. The totals of paint and baseboard are rounded from their exact sums.
- Paint is every wall face in the room, up to the one ceiling height, less doors and windows. Baseboard stops for doors, but runs under windows.
- In an even split, the name stays with the part that begins furthest north, and then west.
- When a drag splits a room, the parts are measured as they are afterward, with any floor that the drag gave them. A new room that gets floor from several is a part of the one that gave it most.
- Merged rooms take the larger one's name, but a name that the user gave beats a number.
- A given name whose room was merged away or opened to the outside comes back when a new, nameless room has over half of its floor, unless the user has given that name again since. If several could, the one with the most floor there does, or the latest on a tie.
- Two rooms may have the same name.
- Walls of one thickness that meet end to end become one wall, even if a drag brought them together. Drawing over a wall builds only the part that's new, which may be nothing.
- Parallel walls may touch, but not overlap.
- Knocking out takes the stretch between two junctions, with its doors and windows.
- Walls in an unbroken line are dragged as one. Doors and windows in a stretched wall stay where they are.
- An attached wall that a drag shortens to exactly nothing goes, unless it holds a door or window, which refuses the drag. So does going past that point. The walls at its two ends must then all touch: at right angles, end to end or side by side, and not just corner to corner.
- At a short jog, a wall's end may be within the dragged wall and a parallel one that stays. That end stays if it reaches the center line of the one that stays, or if the jog runs on from it toward the dragged wall's. So a partition or a fence in line with the jog isn't pulled along either.
- If shortening an attached wall would part it from a wall at right angles, its end stops at the center line of the first such wall, or stays put if it's already short of that line. The dragged wall slides on along it. A joint that only passes to the next wall in the same line isn't parted, and stops nothing.
- If a drag goes on past the other end of a wall that has stopped at a corner, that end doesn't grow. The drag is refused unless another wall carries on from there.
- A drag is also refused if it would pass through a parallel wall, pull joined walls apart, or lose a room, as when most of the floor that one keeps would join another. Walls are joined if they meet at right angles, or if they're parallel and their ends touch over some width.
- Walls that butt off center aren't dragged as one. A drag may part them only if a wall at right angles meets both at that joint before it starts.
- Typing a room's size is a drag of its east wall and then one of its south wall. If either is refused, or the room wouldn't end up as that rectangle, neither wall moves, even if the other order would have worked.
- A room's side that's two flush walls off center can't be moved by `s`. A size is refused too if it would split the room and leave the name with the other part.
- A room with a stub or a freestanding wall in it isn't a rectangle.
- A typed size is compared with the room's exact size, and not the rounded one that's shown. So typing what's shown may move a wall by up to 1/16 inch or 0.5 mm.
- No edit may leave a door or window blocked by another wall or its corner, overlapping another, or taller than the ceiling. A saved plan that has one against a corner still opens, and can be edited, but an edit that moves or resizes that one has to clear it.
- In plan.svg, a name that's too wide for its room is turned, a door's tag may change sides, and labels that would still overlap are made smaller.
- Switching units, even by undo, resets the sizes for new walls, doors and windows.
- Undo goes back to when the program started. A wall that's still being drawn or dragged isn't saved.
- A new plan isn't started in a folder that already has a plan.svg or rooms.txt. Beside a plan.json, both are rewritten.
- Only one editor can have a folder open. If the last save fails, the plan is printed, and the exit code is 1.
- plan.json is only looked at again when there's something to save. So quitting with no edit since the last save writes and prints nothing, and exits with 0, even if it has been replaced.
- A mark holds the walls, doors, windows and room names as they were. `b` is refused with no walls, and `B` and `v` with no mark. Marking a plan that hasn't been edited since its mark adds no step to undo.
- Spaces around a `yes` are ignored, as in any answer. With no jobs, `b` takes the present names and ceiling into the mark without asking.
- An undo or redo that would bring a mark back is refused, as `b` is, while a work.txt or work.svg of the user's is in the folder. Earlier steps can't be undone until it's moved.
- A stretch of wall is kept where both plans have one with the same center line and thickness. A door or window is kept if both have it with the same kind, place and size, wholly in kept wall. The ceiling's height is no job.
- In the work list, total lengths are rounded from their exact sums, and are left out if there's no work. Marked rooms that share a name are listed apart, and those that give equal floor are in the marked room list's order. A sliver of floor that rounds to 0.00 is still listed.
- The work view is on at the start and after `b`. Which view is on isn't saved or undone.
- In the work view, a cell that a job shares with a kept wall shows the kept wall, but a job that would be wholly hidden gets one cell. A room's label moves clear of walls that are going. The legend is under the totals if there's space.
- The cursor doesn't stop at walls that are going. `f` moves it as it would with no mark, unless only the marked house has walls.
- In work.svg, no label is made smaller. A job's number, or a name that doesn't fit in its room, goes in clear space nearby with a line to its place. The picture grows with the number of jobs and rooms, and lists the jobs below.
- The program's work files are removed only by a save that takes the mark out of plan.json. Any that are beside a plan with no mark, as after a restored backup, stay until the next mark rewrites them.
- A work.txt or work.svg that's a folder, a broken link or can't be read is the user's.
- A plan from when lengths were whole micrometers is saved in the new unit as soon as it's opened, and the earlier program can't read it after that. Back then, both faces of a wall of an odd number of them, such as 4 5/8", were half a micrometer too far east or south. They're now exact, and whatever was lined up with one moves that half with it, so that no room opens. A figure that was just at a rounding tie may then be shown the other way, and an end that was in line with both such a face and another wall's center line gets a dimension of 0.
