# Notes

## Open questions
- Should a sent tour hold the time when its slab was last seen? Without it, two copies that each saw a move that the other missed can't tell which was later, if the slab is deleted before either can be saved in the tour. The warning may then be for the earlier trail. That takes a copy that has stopped reading the file, as well as one that can't save. For now the file holds no such time, since copies' clocks needn't agree.

## Rules that always hold
1. I'm never sent to a slab while the sun is behind its skyline or below its surface.
2. If I leave when the board says, I have time for the whole walk, rounded up to a minute.
3. A closed trail is never among the suggested tours.
4. Every slab is listed once, in the order of its next good light.
5. What I enter isn't lost without my being told, and a file that can't be read is never overwritten.
6. My edit or deletion changes the slab that I chose and no other.
7. No edit takes a slab from a closed trail to an open one unless I was asked and chose that.
8. No guide ever has two tours at once, planned or sent.
9. Every planned tour is on an open trail, has good light for its whole stay, and is within opening hours, walk back included.
10. While each planned tour is sent on time, no extra one is sent and nothing is changed, the rest of the plan stays as it is.
11. An extra tour is saved, shared, shown and canceled just as any other sent tour is.
12. What I type into a form never acts on the board before I finish or cancel that form.
13. A guide who's out on a closed trail is warned of until their time back.

## Other rules
- Light is good while the sun is 3° to 20° above the slab's own surface, and at least half a degree above its skyline.
- Periods, extra tours and the sample print go by the straight lines between the sightings. A minute is judged by the sun's lowest height in it, and the highest point that the sun passes in it, however narrow. That caution costs at most 0.3°.
- The whole walk is every leg from where tours gather to the slab. The legs are added up first, and the total is rounded up once. Only a plan and an extra tour count the walk back.
- The board goes by whole minutes, and says to leave now all through a tour's leaving minute. Someone who sets off at the end of it arrives up to 59 seconds late, and so may get up to 59 seconds less of good light.
- With no guides, a tour is a walk to one slab for one viewing period, and tours may overlap.
- A slab is on one trail, and closing a trail affects only the slabs that name it.
- With no guides, a tour arrives as its period starts. Once that's too late, it says to leave now, for as long as five minutes of good light would be left after the walk. A shorter period has no tour.
- The live board has the tours that leave in the next 24 hours. A preview has all that leave on its day, and its clock stands still.
- A slab's next light is looked for up to a year ahead. Slabs that tie are in the order of their names, with capitals before small letters, and those with none come last.
- A closed trail stays closed on every day, and after a restart, until it's reopened. Its slabs stay listed, marked as closed, and the main countdown skips them.
- Capitals don't matter in the names of slabs and trails. No two slabs have the same name, though theirs may differ only in spacing, or in a Turkish ı or İ.
- A trail's name also matches whatever its invisible characters, its style of apostrophe, quote or dash, the dots on its i's, and the spaces between its words and marks. A misspelled one, one whose words are run together, or one with a look-alike letter from another alphabet, is another trail.
- A slab's skyline and walk can't be left empty in its form. A skyline is from 0° to 90° high, so where the land falls away, it's 0. A leg takes at most a day.
- Enter in a form's last field goes back to the first one that isn't valid, if there is one. A name that another slab has counts as not valid, and so does a Closes that isn't after Opens.
- A latitude or longitude has a sign or a compass letter, and never both.
- Names wrap in the lists. Only the park's name and the title over the sample print are cut short, as is a message of over four lines.
- Times are by the park's time zone, whatever the computer's is. The zones' rules are those that the program was built with.
- A leaving time or time back that the clocks show twice, on the night that they go back, has the zone's name too, as in 01:12 MDT.
- Previews go from 1900 to 2100, where the sun's formulas are good.
- A change takes effect even if it can't be saved. The screen then says so, and the save is tried again each second. If it still fails at the end, the park is printed and the exit code is 1.
- If a new park's file appears before its first save works, what was entered for its location is refused unless it's the same as the file's, edits by `l` included. Slabs and other changes that were made meanwhile go into that file.
- A reopening that can't be saved yet is forgotten once the file is seen to have that trail open, so it doesn't lift a later closure.
- Copies that share a file see each other's changes within about a second, even while their own can't be saved. An edit sets only the fields that its ranger changed. If two change the same field, the one that's saved later wins. A file that's removed while the program runs is written again.
- An edit or a deletion of a slab that another copy has renamed is refused, whether or not another slab has the name now. If the slab was deleted, an edit is refused and a deletion does nothing. That goes for changes that are waiting to be saved too. A slab that has its name back, or only other capitals, doesn't count as renamed.
- Moving the selection with the mouse counts as a key, and so does turning the wheel over the tours' rows. The list of keys (`?`) doesn't count as a form or a question.
- The selection stays on a slab that another copy renames.
- A name that another copy gave a slab first is refused, and so are later edits to the slab under that name.
- Whether an edit leaves a closed trail goes by the trail that the slab is on when the form is finished, and the closures that are known then. If that only comes to light in the save, the edit is refused.
- An `o` is for the closed trail that was named. If another copy has since put the slab on a different closed trail, the edit is refused. If another copy has since closed the new trail, it stays closed.
- The edit and the closure that `y` makes are one change. If the edit is refused, the new trail isn't closed, and the refusal says so.
- The form tells of a refusal if it's still open. Otherwise the board does, until Esc is pressed. A refusal that's still there at the end is printed, and the exit code is 1.

## Other rules of the day plan
- Each day is planned by itself. Its periods on open trails are taken in the order that they end, ties by slab name. Each gets one tour, at the earliest minute when a guide is free for all of it, led by the lowest-numbered such guide. If nothing fits, it has none.
- A period that runs past midnight is one of both days, and can have a tour on each. Its whole length decides whether it's "too little light".
- The park opens, and closes, the first time that its clocks show that time or a later one. That settles the times that they skip or repeat.
- If two copies' changes to the hours would together leave Opens no earlier than Closes, the one that's saved later is refused whole.
- A sent tour keeps its guide and times, and its period gets no further planned tour that day. If an edit moves the light, that goes for any period of the slab that overlaps the one that it was sent to. A slab that's deleted and added again is another slab.
- A guide is out from the sending until the time back, even if the clock is set back, or Guides is lowered. With 0 guides, those who are out are listed above the usual tours.
- A tour that's out shows its slab's present name, or the last that it had. The warning is for the trail that it was sent on, and for the one that its slab is on now, or was deleted from. It shows in previews too. An edit that's refused counts for neither.
- A copy that sees the name or trail of a guide's slab changed by hand saves that in the tour, though its ranger changed nothing. If it can't, it says so as for any change, until another copy has saved it or the guide is back.
- Once it's made, a sending is refused only if the guide has another sent tour that overlaps it. It stands if another copy has meanwhile closed the trail, deleted the slab, changed the settings or sent another guide to the same period.
- Sendings are identical if they have the same guide, slab and times. Canceling one that was never saved doesn't cancel another copy's, and an unsaved one doesn't bring back a tour that was seen in the file and then canceled.
- The file isn't a log. Sending a guide drops that guide's tours that were back two days or more before.
- A file in which a guide has two tours at once can't be read.

## Other rules of extra tours
- Whether an extra tour can go, and its times, go by the park as the board knows it when the number is pressed. The question follows a slab that another copy renames. If the slab was deleted, nobody is sent.
- An extra tour is refused on a trail that the board has as closed, or if any of its stay is in the shade. Shade is what the sample print calls it: the sun is down, below the surface, or less than half a degree above the skyline. Only the stay counts, and not the walks.
- An extra tour's period is each one that its stay overlaps, even by a minute. If there's none, it takes no period from the plan, unless an edit then moves good light onto its stay.
- An extra tour counts for the day that it leaves, or for the day that its period starts, if that's later.
