# Reviews

## 2027-01-06, at 416d247

Two bugs were found. Everything below was seen in the built program. Keys start from a new folder, and points are (east, south).

### Bugs

**1. A short jog in a wall is carried along by a drag, and isn't stretched or shortened.** That leaves a hidden wall with a job for the builder, or refuses a good drag or size.

Draw an L and mark it: `w` `20` → `12` ↓ `12` ← `3` ↓ `8` ← `15` ↑ Enter `4` → `15` ↓ `b`. Drag it nearly square, which leaves a jog of 2": `m` `2'10` ↑ Enter. Then:

| Input | The right answer | What the program did |
|-|-|-|
| Drag the rest: `m` `2in` ↑ Enter | Four walls, and 8'0" to build, as one drag of 3' gives. README.md and NOTES.md say that a wall shortened to exactly nothing goes. | A fifth wall stays hidden in the south wall, with no warning. work.txt says to build 2" of wall from (8'0", 11'10") to (8'0", 12'0"), and 8'2" in all. plan.svg has dimensions of 8'0", 11'10" and 2" to it. A window there (`3` → `o` Enter) is refused as "blocked by another wall". |
| Or drag it back: `m` `2'10` ↓ | The L again. SPEC.md says that a drag stretches the walls attached. | "Refused: that would pull two joined walls apart." |

`s` does the same. Type `w` `20` → `12` ↓ `12` ← `2in` ↓ `8` ← `12'2` ↑ Enter `14` → `w` `12` ↓ Enter `6` ↑ `3` → `s`. The answer `x10` should give a room of 56.25 ft², as it does with a jog of 3", but gets that refusal. `x11'9 1/2` should square the house, but leaves a hidden wall from (8'0", 12'2") to (8'0", 12'4"). A drag at a jog of 150 mm in walls of 300 mm is refused too.

**2. An open editor silently overwrites another plan that has taken its folder's place.**

1. Run `tmp/main home`, draw a house, mark it, and leave the editor open.
2. In another terminal, run `mv home old` and then `tmp/main home`. Draw a room and name it Shed, which is saved. Put a work.txt of your own in home.
3. In the first editor, type `c` `9` Enter. Quit both.

The shed and work.txt should survive. NOTES.md says that only one editor can have a folder open, that the plan I saved is the one I get back (rule 6), and that such a work.txt is never overwritten (rule 12). But both editors exit with 0 and no warning, the shed is in neither folder, and work.txt now starts "No work".

With one editor, a plan.json that's replaced while it's open is also overwritten by the next edit, even if it can't be read, which rule 6 forbids.

### For the owner to decide

These follow README.md and NOTES.md, but could hurt a user. "The house" is the one in TICKET.md.

- **Typing the size that's shown makes work.** In the house's Kitchen, press `U` `b` `s`, and type the size shown, `2.324x3.543`. Two walls move by under half a millimeter, and work.txt has eight jobs, with 9.753 m of wall to build. Should a length that's the same as shown count as unchanged?
- **A thinner wall can merge rooms with no message.** Draw a partition from face to face between walls of 12", and make one of those 8" with `t`. A gap of 2" opens, and Kitchen becomes part of Dining. A drag may not part walls. Should `t`?
- **A drag can give a name to the gap between two walls** (the second open question). With a second partition against the first's east face, drag the first 5' west. The gap is now Kitchen, and what's left of the kitchen is Room 2. `s` `3` there is refused as not ending up a rectangle of that size, which doesn't point to the name.
- **A side of two flush walls can't be moved** (the first open question). With an east side that's half 4 1/2" and half 6 1/2" wall, `s` `10` is refused, though the room is a rectangle.
- **A typed size can take the next room's window.** `s` `16` in the house's Kitchen moves the partition past Dining's only window, with no message.

### Tried, with no bug found

- About 43,000 random edits typed into the program, with a restart after each, mixed thicknesses and walls slightly out of line. A separate model checked each room's floor, paint and baseboard, and that the figures add up. For about 5,500 accepted drags and 3,900 sizes, it also checked the names, the count of doors and windows, and the typed rectangle.
- 33 ways to write a size, pasting one, and correcting a refused one. 16 odd names, such as markup, emoji and 3,000 letters, which all left valid SVG files and a plan that reopens.
- A plan.json that's empty, cut short, linked or has an unknown field, a linked work.txt, a second editor, a folder deleted while open, and a plan inside another's folder. A plan.json that links out of its folder is refused, with a message meant for a programmer.
- Closing the terminal, and four signals, just after an edit. The edit was always saved.
- A small window, scrolling the work list, and the plan of 900 rooms (1.3 s).

## 2027-01-07, at 8f877da

Two more bugs were found, in the built program. The code hasn't changed since the review above, so the numbers carry on from it. "The house" is the one in TICKET.md, with the cursor at (4, 3), in Kitchen.

### Bugs

**3. Lengths in sixteenths of an inch don't add up.** Two ways of measuring to the same place give two places. That lists jobs for a wall that hasn't moved, and makes a rectangular room count as another shape.

| Input | The right answer | What the program did |
|-|-|-|
| In the house, drag the partition 5 1/8" east in two steps, and then back: `b` `4` → `m` `2 1/16in` → `3 1/16in` → `5 1/8in` ← Enter | "No work", since the partition is where it was. By rules 8 and 9 in NOTES.md, nothing that's kept is listed, whatever the edits were. | work.txt has four jobs. It says to take out the wall from (8'0", 0") to (8'0", 12'0"), to build one from (8'0", 0") to (8'0", 12'0"), and to remove and frame the door in the same place. |
| In a new plan, draw half of a partition from each side: `w` `20` → `12` ↓ `20` ← `12` ↑ Enter `7'7 1/16` → `w` `6` ↓ Enter `7'7 1/16` ← `6` ↓ `20` → `12'4 15/16` ← `w` `6` ↑ Enter `2` ← `s` | One straight partition, since 7'7 1/16" and 12'4 15/16" make 20'. So there are two rectangular rooms, and `s` asks for a size. | "Refused: only a rectangular room can be given a size." rooms.txt gives neither room an inside size, and plan.svg has a dimension of 0". |

Both are right when the lengths are in eighths. NOTES.md does say that lengths are kept to the micrometer, but a tape is marked in sixteenths, and the program accepts them with no warning.

**4. Getting a marked plan back from a backup overwrites my own work.txt.**

1. Mark the house, quit, and copy plan.json somewhere safe.
2. Open it, press `B`, and quit. Put notes of your own in work.txt. `b` is now refused, and leaves them alone.
3. With no editor open, copy the backup over plan.json. Open it, and press `q`.

The notes should survive. Rule 12 says that a work.txt which I put there while there was no mark is never overwritten, and an undo that brings the mark back is refused for that reason. But the program exits with 0 and no warning, and work.txt now starts "No work". The last line of NOTES.md gives the file to the program whenever the saved plan has a mark, so that line and rule 12 disagree here.

### For the owner to decide

None of these is ruled out, but each could hurt a user.

- **A room's name can replace or forget the mark.** In the house, type `b` `4` → `m` `2` → Enter, which leaves the cursor on the wall. `n` is refused there, so the name that follows is taken as keys. `bath` marks the remodel in place of the measured house, and `Bath` forgets the mark and removes the work files. No message says so, and after quitting the measured house is gone. Should `b` and `B` ask first, if there's work?
- **A decimal comma is dropped from a distance.** In meters, `w` `3,6` → Enter builds a wall of 36 m. The comma is refused, but the next digit clears that message.
- **`t` on an addition changes the old house too.** Mark the house, add a room to its east with the north walls in line, and give the new north wall `t` `6.5`. All 30' change, and not just the section under the cursor. The work list then takes out 20' of the old wall, and its window.
- **Changing one door's height can change its width.** After setting a door of `30x80` elsewhere, `d` `x84` on the house's 32" door makes it 30" wide. The length that's left out is the last one typed, and not that door's own, as it is for a room with `s`.
- **A partition can't be dragged past a joint that's off center.** With a north wall that's half 6 1/2" and half 4 1/2", flush outside, a partition that ends on it can't pass the joint. The message is "one wall would run into another alongside it".
- **Ctrl-Z doesn't save first.** An edit made within half a second of it isn't in the files until the program resumes, or the terminal is closed. If that edit was `B`, a work.txt that I write in the meantime is removed on `fg`.

### Tried, with no bug found

- 1,000 sessions of 70 random actions, in windows from 25 by 5 to 200 by 50, half of them with lengths from 1 micrometer to 1 km. None panicked, and every SVG file was well formed. The files were the same after a restart, and after undoing and redoing everything. A separate model agreed with the task, ends and order of about 12,000 jobs.
- 14,000 drags in generated houses with wings, courtyards and thicker outside walls. None left a loose end or lost a room. A sample of the refusals that had no parallel wall straight ahead were judged by eye.
- The screen in a real terminal: the lists and the help, Tab and arrows in a question, keys typed ahead across pages, and shrinking the window during a question.
- A save that fails and then recovers, a folder reached through a link, a file given as the folder, and no terminal.
- 900 rooms whose partitions are out of line: 0.3 s to open or mark, and 0.9 s to open and size a room.

The SVG files were only parsed, and not looked at as pictures.
