# Notes

## Open questions
- Does "straight walls" include walls at an angle? Here every wall runs east-west or north-south, which is what arrow keys draw and a terminal shows, and it keeps every area exact. A bay window's slanted walls can't be drawn.

## Rules that must always hold
1. My rooms' floors and my walls' footprints add up exactly to the building's footprint, and so do the figures that I'm shown.
2. Every space that my walls enclose is one room, with the floor, paint and baseboard that a tape measure would give.
3. When I split a room, its name stays with the larger part. Moving a wall never loses or swaps a name.
4. No door or window ever hangs beyond its wall. A move that would leave one so is refused, and changes nothing.
5. When I drag a wall, the walls attached to it stay attached, and its doors and windows come along.
6. The plan that I saved is the plan that I get back, and a file that can't be read is never overwritten.
