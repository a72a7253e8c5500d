# Notes

## Rules that always hold
1. I'm never sent to a slab while the sun is behind its skyline or below its surface.
2. If I leave when the board says, I have time for the whole walk, rounded up to a minute.
3. A closed trail is never among the suggested or planned tours.
4. Every slab is listed once, in the order of its next good light.
5. What I enter isn't lost without my being told, and a file that can't be read is never overwritten.
6. My edit or deletion changes the slab that I chose and no other.
7. No edit takes a slab from a closed trail to an open one unless I was asked and chose that.
8. No guide ever has two tours at once, planned or sent.
9. Every planned tour has good light for its whole stay, and is within opening hours, walk back included.
10. While each planned tour is sent on time, no extra one is sent and nothing is changed, the rest of the plan stays as it is.
11. An extra tour is saved, shared, shown and canceled just as any other sent tour is.
12. What I type into a form never acts on the board before I finish or cancel that form.
13. A guide who's out on a closed trail is warned of until their time back.

## Other rules
These are the ones that neither SPEC.md nor README.md gives.

### Light and the board
- Periods, extra tours and the sample print all mean the same by shade: the sun is down, below the surface, or less than half a degree above the skyline. A minute is judged by the highest point of the skyline that the sun passes in it, however narrow.
- A walk's legs are added up first, and the total is rounded up once.
- With no guides, a tour is a walk to one slab for one viewing period. It has no walk back, and tours may overlap.
- Among slabs whose light ties, capitals come before small letters. Slabs with no light come last.
- Names wrap in the lists. Only the park's name and the title over the sample print are cut short, as is a message of over four lines.
- A leaving time or time back that the clocks show twice, on the night that they go back, has the zone's name too, as in 01:12 MDT.
- Moving the selection with the mouse, or turning the wheel over the tours' rows, puts off the lists' return to the top as a key does. The list of keys (`?`) doesn't hold them as a form or a question does.

### Names and trails
- Capitals don't matter in the names of slabs and trails. No two slabs have the same name, though theirs may differ only in spacing, or in a Turkish ı or İ.
- A trail's name also matches whatever its style of quote, the dots on its i's, and the spaces around its marks. A misspelled one, one whose words are run together, or one with a look-alike letter from another alphabet, is another trail.
- A slab is on one trail, and closing a trail affects only the slabs that name it.
- Whether an edit leaves a closed trail goes by the trail that the slab is on when the form is finished, and the closures that are known then. If that only comes to light in the save, the edit is refused.
- An `o` is for the closed trail that was named. If another copy has since put the slab on a different closed trail, the edit is refused. If another copy has since closed the new trail, it stays closed.
- The edit and the closure that `y` makes are one change. If the edit is refused, the new trail isn't closed, and the refusal says so.

### Forms
- A slab's skyline and walk can't be left empty. A skyline is from 0° to 90° high, so where the land falls away, it's 0. A leg takes at most a day.
- A latitude or longitude has a sign or a compass letter, and never both.
- Enter in a form's last field goes back to the first one that isn't valid, if there is one. A name that another slab has counts as not valid, and so does a Closes that isn't after Opens.

### The day plan
- Each day is planned by itself, and periods that end together are taken by slab name. A period that runs past midnight is one of both days, and can have a tour on each. Its whole length decides whether it's "too little light".
- The park opens, and closes, the first time that its clocks show that time or a later one. That settles the times that they skip or repeat.

### Tours that are sent
- A sent tour's period gets no further planned tour that day. If an edit moves the light, that goes for any period of the slab that overlaps the one that it was sent to, or that overlaps the stay of an extra tour that met none. A slab that's deleted and added again is another slab.
- An extra tour counts for the day that it leaves, or for the day that its period starts, if that's later.
- Whether an extra tour can go, and its times, go by the park as the board knows it when the number is pressed. If another copy has deleted the slab by then, nobody is sent.
- A guide is out from the sending until the time back, even if the clock is set back, or Guides is lowered. With 0 guides, those who are out are listed above the usual tours.
- The warning is for the trail that the tour was sent on, and for the one that its slab is on now, or was deleted from. An edit that's refused counts for neither. It shows in previews too.
- The file isn't a log. Sending a guide drops that guide's tours that were back two days or more before.

### Saving and sharing
- A save that fails is tried again each second. If it still fails at the end, the park is printed and the exit code is 1. A file that's removed while the program runs is written again.
- A file in which a guide has two tours at once can't be read.
- A form tells of a refusal if it's still open, and otherwise the board does. A refusal that's still there at the end is printed, and the exit code is 1.
- A copy sees the others' changes even while its own can't be saved.
- If two copies change the same field, the one that's saved later wins. But if that would leave Opens no earlier than Closes, the later change is refused whole.
- If a new park's file appears before its first save works, edits by `l` count as part of the location that was entered. Slabs and other changes that were made meanwhile go into that file.
- If another copy has deleted a slab, an edit of it is refused and a deletion does nothing. If it has renamed the slab, both are refused, whether or not another slab has the name now. That goes for changes that are waiting to be saved too. A slab that has its name back, or only other capitals, doesn't count as renamed.
- The selection, and the question that `s` asks, follow a slab that another copy renames.
- A name that another copy gave a slab first is refused, and so are later edits to the slab under that name.
- A reopening that can't be saved yet is forgotten once the file is seen to have that trail open, so it doesn't lift a later closure.
- Once it's made, a sending is refused only if its guide has another at that time. It stands if another copy has meanwhile closed the trail, deleted the slab or changed the settings.
- Sendings are identical if they have the same guide, slab and times. Canceling one that was never saved doesn't cancel another copy's, and an unsaved one doesn't bring back a tour that was seen in the file and then canceled.
- A copy that sees the name or trail of a guide's slab changed by hand saves that in the tour, though its ranger changed nothing. If it can't, it says so as for any change, until another copy has saved it or the guide is back.
