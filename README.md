# Footprint Light Clock

This is a full-screen terminal clock for the rangers of a fossil site. Shallow footprints can vanish at noon, and stand out when sunlight skims the rock. So the clock follows the sun, counts down to the next good light on each slab of footprints, and says when each tour should leave. Beside that board it draws the shadow in a sample print, and the sun's path over the selected slab's skyline, with the good light in green.

## Reading a day's leaving times

From the top of this project, build the program, and start it on a copy of the sample park, which is made up. The terminal needs to be about 80 by 24, and looks best with 256 colors or more.

    stet build
    cp sample-park.json tmp/park.json
    tmp/main tmp/park.json

It opens on the live board, which has the tours that leave in the next 24 hours. To see one whole day, press `g`, type `2027-06-15` and press Enter. The lower list, "Tours on this day", then has these seven tours. Press Tab and then End to scroll to the last one.

| Leave | Slab | Trail |
|-|-|-|
| 06:02 | Theropod Trackway | Mesa Loop |
| 07:30 | Nursery Floor | Creek Bed |
| 08:42 | Sunset Ledge | Rim |
| 13:36 | Leaning Wall | Creek Bed |
| 17:59 | Theropod Trackway | Mesa Loop |
| 18:27 | North Ramp | Rim |
| 18:38 | Nursery Floor | Creek Bed |

So a tour that leaves at 08:42 has time for the whole walk, and reaches Sunset Ledge as its good light starts. The list also has an In column, which counts down to each leaving time from the clock at the top. That clock stands still in a preview. A wider screen shows each tour's walk and viewing period too. Press `n` to go back to now, and `q` to quit.

## Using the board

Light counts as good while the sun is 3° to 20° above a slab's own surface, and at least half a degree above its skyline. A stretch of good light is called a viewing period. All times are by the park's time zone, whatever the computer's is.

| Key | What it does |
|-|-|
| ↑ ↓ | Select a slab. Tab switches to scrolling the tours, and back |
| c | Close or reopen the selected slab's trail |
| ← → | Preview the day before or after |
| , . | Preview ten minutes earlier or later, to watch the shadow move |
| Enter | Preview the selected slab's next good light |
| g | Preview any date |
| n, Esc | Go back to now. If the board says that a change was refused, Esc clears that first |
| a, e, d | Add, edit or delete a slab |
| l | Change the park's name, location or time zone |
| p | Set the guides, opening hours and stay |
| 1 to 9 | Send that guide on their tour that says "now". If they're out, it asks whether to cancel that tour |
| s | Send a guide to the selected slab, on an extra tour. It asks for their number |
| ?, q | List the keys, or quit |

Each change takes effect at once, and is saved as you make it. If it can't be saved, the screen says so. A closed trail has no tours on any day until it's reopened, even after a restart. Its slabs stay listed, marked as closed, and the main countdown skips them.

The live board shows both lists from the top when it starts, and after a minute without a key, unless a form or a question is open. The selected slab may then be out of sight, but the title over the sample print names it, and the next key brings its row back.

## Entering your own park

Name a file that doesn't exist yet, as in `tmp/main my-park.json`. The program asks for the park's location, and then you press `a` to add each slab.

In a form, Enter goes on to the next field, or stays and says why if this one isn't valid. It finishes the form only in the last field, and the form says which it will do. Tab, ↑ and ↓ move freely, and Esc cancels. Besides its name and its trail, a slab has these fields:

| Field | Example | Meaning |
|-|-|-|
| Tilt | `12.5` | Degrees from level. A wall is 90, and an overhang is more |
| Facing | `SW` or `225` | The way that the surface looks out, which is downhill on a slope. Bearings are from true north, not magnetic |
| Skyline | `N:5 E:12.5 200:3` | Its height in degrees at each bearing, seen from the slab. Straight lines join these all the way around. `0` is an open horizon |
| Walk | `4:30 12 0:45` | Each leg from where tours gather, in minutes or minutes:seconds |

## The day plan

Press `p` and set Guides to 1 or more, and the list of tours becomes a plan. A tour is then the walk, the stay and the same walk back. Its whole stay is in good light, it leaves at opening or later, and it's back by closing. Each row has its leaving time, countdown, guide, slab and time back. With 0 guides, there's no plan.

Each day's viewing periods on open trails are taken in the order that they end. Each gets one tour, at the earliest minute when a guide is free for all of it, or none if nothing fits. The lowest-numbered free guide leads it. The live board plans from the current minute, so a tour that nobody sends slips for as long as it fits. A preview plans its whole day as if nothing had been sent, and then names each slab on an open trail that has no tour:

| Reason | Meaning |
|-|-|
| too little light | No period that day lasts the stay |
| outside hours | Even a free guide couldn't do it between opening and closing |
| no guide | Every guide is busy |

Press a guide's number to send them. The tour is saved, and heads the live list, marked "out", until its time back. Nothing that's edited afterward changes its guide or times. If its trail is closed meanwhile, a warning stays on the screen. The row and the warning follow the slab if it's renamed or moved to another trail, and keep the last of those if it's deleted.

At the time back, the row and any warning go, and the guide can be sent again. To free a guide sooner, press their number and then `y`. That forgets the tour, so its period may be offered again.

## Extra tours

To send a tour that the plan doesn't offer, select a slab on the live board, and press `s` and then the guide's number. Esc sends nobody. The tour leaves in the minute when you press the number, and is the walk, the stay and the walk back. It may run outside opening hours, go to a slab that has had its tour or has a guide there, or go when the sun is too high or too low for good light.

From then on it's a sent tour like any other. The plan is made around it, which may move or drop other tours. A period that its stay overlaps, even by a minute, gets no further planned tour that day.

Nobody is sent if that guide is out or there's no such guide, if the trail is closed, or if the slab would be in the shade for any of the stay. The board then says why.

## Taking a slab off a closed trail

The program can't know whether you're respelling a trail or moving a slab. So when an edit takes a slab from a closed trail to an open one, it names the slab and both trails, and waits for one of these keys. The old trail stays closed either way.

| Key | What it does |
|-|-|
| y | Make the edit, and close the new trail too, for all its slabs |
| o | Make the edit, and leave the new trail open |
| Esc | Go back to the form, with what you typed |

## Sharing the file

Several copies of the program can run on one file, and you can edit it by hand too. Each copy reads the file about once a second. Once saves work, every copy shows the same tours and warnings, and so does one that's started later.

An edit or a deletion is for the slab that you chose, and is refused if another copy has renamed that slab meanwhile. If two copies send one guide on overlapping tours, the one that's saved later is refused. Identical sendings count once. If they send different guides to one period, both tours stand. If a new park's file appears before that park is first saved, the file's location stands, and the board tells you if yours was different.

To tell slabs apart, the program puts an `id` in the file for each one that it adds or renames. A file that you write by hand needs none.

## Limits

These can come up with a single copy:

- The program knows nothing of clouds.
- Guides are taken to be back on time. The board can't know that one is late or early.
- The board goes by whole minutes, and says "now" all through a tour's leaving minute. Someone who sets off at the end of it is up to 59 seconds late, and may lose that much good light.
- A longitude that lacks its minus sign is taken without a question. The times are then for the wrong side of the world.
- A sent tour isn't checked again for shade, even if its slab's skyline is then corrected.
- An extra tour that overlaps a period on each side of midnight leaves the second in the plan.
- The plan's Viewing column has a wrong start for a period that began before midnight.
- Previews go from 1900 to 2100, where the sun's formulas are good. The time zones' rules are those that the program was built with.

These take several copies, or editing the file by hand:

- After a save that failed once the file was replaced, a slab that another copy has since edited is reported as not added, though it's in the file.
- A slab without an id is known only by its name, and so is one whose id you've removed, or pasted into a second slab. If you give its name to another by hand, while a copy has an edit or a deletion of it open or unsaved, that change goes to the slab that has the name now. A tour that's out also loses track of a slab that's renamed in any way after its id was removed.
- Renaming a sent tour's slab by hand can offer its period again, since a slab without an id then counts as deleted and added.
- A tour keeps only the names and trails that some running copy saw. If you move a slab by hand and delete it before one has looked, there's no warning for its new trail. What a copy saw is also lost if it quits before it can save that, or before the tour reaches the file.
- If two copies each saw a change to a guide's slab that the other missed, and neither could be saved before the slab went, nothing says which was later. The copies then settle on one of them, so the warning may be for the earlier trail.
- Versions from before ids can't open a file that has one, and versions from before the day plan can't open a file that this one has saved.

## What's proved

The proofs take the calculated position of the sun as given, and go by whole minutes. They cover the rules, and not the keys, forms, screen or saving. So it's only tested that a key acts on the right slab, guide and minute, and that the result is shown and saved.

On every board:

- **No slab is recommended in the shade.** In every minute of a viewing period, the sun is above the slab's surface as the minute begins and ends, and above the skyline's straight lines at each hundredth of a degree that it passes. This is proved from the location, tilt, facing and skyline that the park holds. It doesn't cover a tour that was sent before those were edited.
- **The light is good.** At those times the sun is 3° to 20° above the surface and half a degree above the skyline, and a period doesn't end until that stops being so. For the skyline, the sun is taken to be at its lowest all through each minute.
- **There's time for the walk.** A tour allows for all of its legs, rounded up to a minute, if it sets off as its leaving minute begins. With no guides, it gets at least five minutes of good light, and the tours are in the order that they leave.
- **No tour is suggested or planned on a closed trail,** whatever the capitals or the spaces between the words of its name. The main countdown goes by the soonest listed period on an open trail.
- **Every slab is listed,** in the order of the period that's shown for it, and then of its name.
- **The live board is current.** It's for the minute when the clock was last read, and its tours leave in the 24 hours from then.
- **A planned tour can be worked.** It's the walk, the stay and the walk back, with all of the stay inside a viewing period. It leaves no earlier than opening, and is back by closing. Working out when those two are, by the park's clocks, is only tested.
- **No guide has two tours at once.** A guide's planned tours don't overlap, and nor do their sent ones. On the live board, none is planned to leave before that guide is back from all that were sent. A board can't allow for another copy's sending until it has seen it.

For each change that a ranger makes:

- **An extra tour can be worked.** It goes if the park has that guide, they're back from every tour, the trail is open, and all through the stay the sun is above the surface and half a degree above the skyline. Otherwise it's refused. It's the walk, the stay and the walk back.
- **A closed trail stays closed.** Closing a trail closes it on the board at once. No change but reopening that trail opens it, and nor does a preview, or going back to now.
- **A closed slab stays closed.** No edit takes a slab from a closed trail to an open one, unless the answer about that closed trail was `o`. An edit closes a trail only if the answer was `y`.
- **A change keeps the other slabs.** An edit or a deletion touches only the slab that was chosen, as far as its name and id can tell (see "Limits"). An edit keeps the fields that weren't changed in the form, and never brings back a slab that's gone.
- **A park keeps its location.** No change but an edit of the location alters it, so a new park's first form can't replace another's.
- **A sent tour keeps its guide and times.** No change removes it or alters those, except canceling it, or sending the same guide two days or more after it's back.

To find good light quickly, the program skips the minutes in which the sun is too far from it. That it never skips good light is only tested. Provided that it doesn't, these are proved too:

- The period that's listed for a slab is its first in the next 366 days, and a slab is listed without one only if it has none.
- With no guides, no tour is missed. On an open trail, each period that can be reached with five minutes left has one, if that would leave in the next 24 hours, or on the previewed day. It arrives as the period starts. If it's too late for that, it leaves now, or as the previewed day begins.

## What's only tested

- The sun's position is compared with published examples and a second set of formulas. The proofs have their own copy of the formula for its angle to a slab, which is tested against another formula.
- No skip jumps over good light. A plain model tries every minute of random days, and of whole years at slabs that go months without light.
- The sun stays clear between the ends of a minute, and judging by whole minutes costs no more than 0.3° of its height above the skyline. The tests follow it by the second at random slabs.
- No tour is listed twice, and a previewed day is made up of the right minutes.
- Different trails are told apart, and invisible characters and styles of apostrophe or dash don't make another trail. What counts as a capital or a space is up to the Unicode library.
- The plan follows its rule. That covers the order of the periods and of the list, that each period gets a tour if one fits and no second one, and the reasons for having none. A plain model tries every minute and every guide in random parks. One step is proved: given the minutes in which a tour may leave, it gets the earliest in which a guide is free, and the lowest-numbered such guide.
- The rest of the plan stays as it is while each tour is sent on time, with no extra ones. Random parks are worked for 30 hours, some across a change of the clocks.
- An extra tour counts for the right period. The plain model sends them at random too, and plans around them.
- A number sends or cancels the right tour, `s` asks about the right slab, a guide on a closed trail is warned of, and no sending is lost untold. Three copies send and cancel planned and extra tours at random, with failing saves. They also move and delete a guide's slab, by keys and by hand, while some of them miss changes.
- The screen shows what the rules work out. The printed leaving times, countdowns, walks and periods are compared with the model's in eight time zones, around changes of the clocks and in previews. Long names are tried in both lists, from 80 columns up. The print's shadow is tried with the sun on every side, and the lists' return to the top after random keys and waits.
- The question about leaving a closed trail is asked when it should be, and the edit carries the key that was pressed.
- No two slabs get the same id, copies agree on ids, and slabs without one aren't mixed up. Two copies make random changes with failing saves, and the file is edited by hand.
- The forms take what's valid, and what's typed into one stays off the board. Each is given random keys.
- Saving is tried with a full disk, kills, power cuts, two copies that share a file, and a file that appears during the first run. The tests also cover taking up the changes that another copy saved, and telling a ranger whose change clashed with them. One step of that is proved: putting the file's park on the board keeps its closures, but for any that this ranger has reopened and not yet saved.

The ranges of numbers, the order of Opens and Closes, and the uniqueness of slabs' names are checked as they're typed or read from the file.

NOTES.md has the rules that must always hold, and the finer ones that this page leaves out.
