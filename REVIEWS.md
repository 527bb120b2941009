# Reviews

## 2027-01-06, at 416d247

Two bugs were found. Everything below was seen in the built program. Keys start from a new folder, and points are (east, south).

### Bugs

**1. A short jog in a wall is carried along by a drag, and isn't stretched or shortened.** That leaves a hidden wall with a job for the builder, or refuses a good drag or size.

Draw an L and mark it: `w` `20` → `12` ↓ `12` ← `3` ↓ `8` ← `15` ↑ Enter `4` → `15` ↓ `b`. Drag it nearly square, which leaves a jog of 2": `m` `2'10` ↑ Enter. Then:

| Input | The right answer | What the program did |
|-|-|-|
| Drag the rest: `m` `2in` ↑ Enter | Four walls, and 8'0" to build, as one drag of 3' gives. README.md and NOTES.md say that a wall shortened to exactly nothing goes. | A fifth wall stays hidden in the south wall, with no warning. work.txt says to build 2" of wall from (8'0", 11'10") to (8'0", 12'0"), and 8'2" in all. plan.svg has dimensions of 8'0", 11'10" and 2" to it. A window there (`3` → `o` Enter) is refused as "blocked by another wall". |
| Or drag it back: `m` `2'10` ↓ | The L again. SPEC.md says that a drag stretches the walls attached. | "Refused: that would pull two joined walls apart." |

`s` does the same. Type `w` `20` → `12` ↓ `12` ← `2in` ↓ `8` ← `12'2` ↑ Enter `14` → `w` `12` ↓ Enter `6` ↑ `3` → `s`. The answer `x10` should give a room of 56.25 ft², as it does with a jog of 3", but gets that refusal. `x11'9 1/2` should square the house, but leaves a hidden wall from (8'0", 12'2") to (8'0", 12'4"). A drag at a jog of 150 mm in walls of 300 mm is refused too.

**2. An open editor silently overwrites another plan that has taken its folder's place.**

1. Run `tmp/main home`, draw a house, mark it, and leave the editor open.
2. In another terminal, run `mv home old` and then `tmp/main home`. Draw a room and name it Shed, which is saved. Put a work.txt of your own in home.
3. In the first editor, type `c` `9` Enter. Quit both.

The shed and work.txt should survive. NOTES.md says that only one editor can have a folder open, that the plan I saved is the one I get back (rule 6), and that such a work.txt is never overwritten (rule 12). But both editors exit with 0 and no warning, the shed is in neither folder, and work.txt now starts "No work".

With one editor, a plan.json that's replaced while it's open is also overwritten by the next edit, even if it can't be read, which rule 6 forbids.

### For the owner to decide

These follow README.md and NOTES.md, but could hurt a user. "The house" is the one in TICKET.md.

- **Typing the size that's shown makes work.** In the house's Kitchen, press `U` `b` `s`, and type the size shown, `2.324x3.543`. Two walls move by under half a millimeter, and work.txt has eight jobs, with 9.753 m of wall to build. Should a length that's the same as shown count as unchanged?
- **A thinner wall can merge rooms with no message.** Draw a partition from face to face between walls of 12", and make one of those 8" with `t`. A gap of 2" opens, and Kitchen becomes part of Dining. A drag may not part walls. Should `t`?
- **A drag can give a name to the gap between two walls** (the second open question). With a second partition against the first's east face, drag the first 5' west. The gap is now Kitchen, and what's left of the kitchen is Room 2. `s` `3` there is refused as not ending up a rectangle of that size, which doesn't point to the name.
- **A side of two flush walls can't be moved** (the first open question). With an east side that's half 4 1/2" and half 6 1/2" wall, `s` `10` is refused, though the room is a rectangle.
- **A typed size can take the next room's window.** `s` `16` in the house's Kitchen moves the partition past Dining's only window, with no message.

### Tried, with no bug found

- About 43,000 random edits typed into the program, with a restart after each, mixed thicknesses and walls slightly out of line. A separate model checked each room's floor, paint and baseboard, and that the figures add up. For about 5,500 accepted drags and 3,900 sizes, it also checked the names, the count of doors and windows, and the typed rectangle.
- 33 ways to write a size, pasting one, and correcting a refused one. 16 odd names, such as markup, emoji and 3,000 letters, which all left valid SVG files and a plan that reopens.
- A plan.json that's empty, cut short, linked or has an unknown field, a linked work.txt, a second editor, a folder deleted while open, and a plan inside another's folder. A plan.json that links out of its folder is refused, with a message meant for a programmer.
- Closing the terminal, and four signals, just after an edit. The edit was always saved.
- A small window, scrolling the work list, and the plan of 900 rooms (1.3 s).
