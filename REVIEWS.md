# Reviews

## 2027-01-07, of 320f9a0

Three small bugs, all in rare cases. None suggests a tour in the shade or on a closed trail, books a guide twice or loses a survey.

### What was tried
- The built program in a terminal: sending, closing, scrolling, pasting, and previews in 1900, in 2100, on a change of the clocks and under the midnight sun. Two copies on one file took 1,500 random keys and ended cleanly.
- 200 printed tours in 25 random parks with no guides, against NOAA's formulas for the sun. All were in good light, on open trails and with the right walk, and no clear period was missed.
- Files that are empty, cut short, doubled, or have unknown or repeated fields, which were all refused and left alone. A file behind a link, in a missing folder, and removed or damaged while in use.
- 500 slabs, some with very jagged skylines, which take about 3 s for a preview.
- Sessions with a set clock: failing saves, canceling and sending again, a question left open past the time back, a clock set back, and edits by hand while a guide is out.

### Bugs, worst first

**1. The warning about a closed trail can go while the guide is still out.** Sample park, 2027-06-15, two guides, two copies. A's saves are failing, and it sends guide 1 to Sunset Ledge with `1` at 08:45. B renames that slab to Dusk, changes its trail to Rim East, and presses `c`. A now shows guide 1 out at Dusk, with the warning. B deletes Dusk.
- Right: the row still says Dusk, and the warning stays until 10:22. NOTES.md says that a tour shows the last name that its slab had, and is warned of for the trail that the slab was deleted from.
- Seen: A's warning goes, and its row says Sunset Ledge again. Once A can save, B has the same row and no warning, though Rim East is closed.
- The same happens in one copy with working saves, if Dusk is deleted from the file by hand.

**2. An extra tour that overlaps a period on each side of midnight leaves the second in the plan.** The park is at 68.5 N, 15 E, Europe/Oslo, with two guides, 00:00 to 24:00 and a stay of 180. Its one slab is level, with a skyline of 0 and a walk of 10. Its light on 2027-06-15 ends at 23:50, and is next good from 02:12 to 06:42. At 23:30 press `s` and `1`, for a stay from 23:40 to 02:40.
- Right: the 02:12 period has no planned tour. NOTES.md says that an extra tour's period is each one that its stay overlaps, and that it counts for the day that its period starts, if that's later. Sending at 23:45, which overlaps only that period, does take it from the plan.
- Seen: guide 2 is planned to leave at 02:02 for that period, while guide 1 is at the slab.

**3. The plan shows a wrong start for a period that began before midnight.** The park is at 78.1 N, 13.95 E, Arctic/Longyearbyen, with the same slab, one guide, 07:00 to 18:00 and a stay of 15. At 160 columns, preview 2027-05-10.
- Right: the 07:00 tour's Viewing is from 18:04 on 9 May to 07:54, as the list of slabs gives it on the 9th.
- Seen: `9 May 23:45–07…`, with the end cut off. With 00:00 to 24:00 and a stay of 60, the same period is `9 May 23:00–07…`. The tour itself is in good light.

### For the owner to decide
README.md or NOTES.md allows each of these, but they could hurt. All are in the sample park on 2027-06-15.
- **A slip in a trail's name leaves a slab open.** Put Leaning Wall on "Creekbed", and close Creek Bed. Its 13:36 tour stays in the plan. At 80 columns with guides, neither list shows trails, so the slip is hard to see.
- **One minute of overlap costs a period its tour.** With two guides, an extra tour to Leaning Wall at 13:22 gets one minute of good light, and the planned 13:36 tour goes without a message. At 13:21 it stays.
- **A sent tour isn't checked again for shade.** Send guide 1 to Sunset Ledge at 08:45, and correct its skyline to 80. Their stay is now in the shade, and nothing says so.
- **Leaving late in the minute can end a stay in the shade.** With one guide and 06:00 to 21:00, Theropod Trackway's tour still says "now" at 18:30:59. That stay ends at 19:03:59, and the sun counts as behind the skyline from 19:03.
- **Renaming a slab by hand offers its period again.** With two guides, send guide 1 to Sunset Ledge at 08:45, and change that name in the file. Guide 2's tour to it says "now".
- **A guide whom `s` refuses may go anyway.** If that's for shade or a closed trail, the board then has them as free, and gives no warning. Both refusals are open questions in NOTES.md.

## 2027-01-07, second review, of f1ecef2

Two more bugs. The first can come up in an ordinary hilly park, and the second needs a failing disk. Neither suggests a tour in the shade or on a closed trail. The first review's three weren't tried again, and the code hasn't changed since.

### What was tried
- Whole periods against a separate model, with NOAA's formulas and the skyline's straight lines. A copy of the program's rule did the search, in the sample park on every day of 2027 and at 1,500 random slabs on four days. The examples below were then run in the program.
- The built program's forms: pasted lines, tabs and odd numbers, Enter in a form that's filled in, and a file that appears during the first run.
- Three copies that added 120 slabs at once, two of them through links. None was lost.
- A save that stalls for 25 s in another copy, which slows each key to 1–3 s and loses nothing. Saves that fail after they're written.
- Lists that are longer than the screen as the day goes by, resizing down to 1 by 1, and 4,000 keys, after which memory hadn't grown.

### Bugs, worst first

**1. Where the sun follows a sloping skyline, one period is chopped into many, so it gets no tour or two.** Take the sample park with no slabs, on 2027-01-07. Add Flat, with a tilt of `0`, facing `S`, a skyline of `120:2 150:24` and a walk of `10`. The hours are 08:00 to 18:00.
- Right: one period, from about 08:21 to 09:55, with one tour. README.md says that straight lines join the sightings, and NOTES.md that light is good half a degree above the skyline. All that time the sun is 6° to 20° up, and at least half a degree clear. From 08:40 to 09:40 it's about 1° to 1.4° clear.
- Seen: the next light is `08:33–08:35`. Enter then goes to 08:38, 08:43 and 08:48, each with 3 or 4 minutes of light.
- With two guides and a stay of 20, the preview has no tour, and says `Flat: too little light`.
- With a stay of 15, it has two: guide 1 at 08:48 and guide 2 at 09:04, for `08:58–09:13` and `09:14–09:29`. The second stays after the first is sent. With 0 guides there are the same two.
- At 08:55, `s` and `2` is refused with "Sun behind the skyline at 09:13". The sun is 1.4° above it then.
- The sample park is never affected in 2027. In the search, with eight sightings of 0° to 30° to a slab, about one slab's day in twenty had a period split, mostly near its ends.

**2. A slab that was added is reported as not added.** Sample park, two copies. A's saves fail after the file is replaced: here every sync of the folder was given EIO, by `strace -f -P FOLDER -e inject=fsync:error=EIO`. A adds Ledge, and says "Not saved". B sees Ledge, and changes its tilt to 10.
- Right: no refusal. A's slab is in the file, and B only edited it.
- Seen: A says "Ledge wasn't added: another copy added, renamed or deleted a slab first", prints that again on `q`, and exits with 1. Ledge is still in the file.

### For the owner to decide
Nothing rules these out, but they could hurt.
- **What's typed after Enter in an edit goes to the board.** The form says "Enter next or finish". Enter moves on in a new slab's form, but closes one that's filled in. Press `e` and Enter, meaning to go on to Trail, and type "Muddy Gulf": the `d` and `y` delete the slab and its survey, with no message or undo. "Rock" reopens its closed trail, with a notice for four seconds.
- **Left alone, the slab list scrolls away from the soonest light.** It follows the selected slab, which moves down when its period ends. At 80 by 24 on 2027-06-15, add five slabs like Leaning Wall to the sample park, and start at 06:00. At 07:45 the top row in view is for 13:56, and Nursery Floor, which has good light now, is out of sight. The main countdown is right.
- **The tours keep their scrolling when a preview ends.** With 15 slabs, press →, Tab, End and `n`. The live list began at 12:26, with the 07:39 tours out of sight.
- **A longitude without its minus sign is taken without a question.** With 109.73 and America/Denver, the sample park has tours at 21:15 and 00:03 in January.
- **The first-run form overwrites a park's location.** If the file appears while that form is open, as when it's restored, finishing the form replaces the name, place and time zone for all its slabs, without a message.
