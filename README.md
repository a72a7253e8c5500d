# Footprint Light Clock

A full-screen clock for the rangers of a fossil site. Shallow footprints stand out when sunlight skims the rock, so it follows the sun, counts down to each slab's next good light, and says when each tour should leave. Beside the board it draws the shadow in a sample print, and the sun's path over the selected slab's skyline, with the good light in green.

## Running it

    stet build
    cp sample-park.json tmp/park.json
    tmp/main tmp/park.json

The sample park is made up. To enter your own, name a file that doesn't exist yet, as in `tmp/main my-park.json`. If that file appears before the new park is first saved, its location stands, and the board tells you if yours was different. Each change is saved as you make it. The screen needs about 80 by 24, and looks best with 256 colors or more. A wider one also shows each tour's walk and viewing period.

| Key | What it does |
|-|-|
| ↑ ↓ | Select a slab. Tab switches to scrolling the tours, and back |
| c | Close or reopen the selected slab's trail |
| ← → | Preview the day before or after |
| , . | Preview ten minutes earlier or later, to watch the shadow move |
| Enter | Preview the selected slab's next good light |
| g | Preview any date |
| n, Esc | Go back to now. If the board says that a change was refused, Esc clears that first |
| a, e, d | Add, edit or delete a slab |
| l | Change the park's name, location or time zone |
| p | Set the guides, opening hours and stay |
| 1 to 9 | Send that guide on their tour that says "now". If they're out, it asks whether to cancel that tour |
| s | Send a guide to the selected slab, on an extra tour. It asks for their number |
| ?, q | List the keys, or quit |

The live board shows both lists from the top when it starts, and after a minute without a key, unless a form or a question is open. The selected slab may then be out of sight, but the title over the sample print names it, and the next key brings its row back.

In a form, Enter goes on to the next field, or stays and says why if this one isn't valid. It finishes the form only in the last field, and the form says which it will do. Tab, ↑ and ↓ move freely, and Esc cancels.

## Describing a slab

| Field | Example | Meaning |
|-|-|-|
| Tilt | `12.5` | Degrees from level. A wall is 90, and an overhang is more |
| Facing | `SW` or `225` | The way that the surface looks out, which is downhill on a slope. Bearings are from true north, not magnetic |
| Skyline | `N:5 E:12.5 200:3` | Its height in degrees at each bearing, seen from the slab. Straight lines join these all the way around. `0` is an open horizon |
| Walk | `4:30 12 0:45` | Each leg from where tours gather, in minutes or minutes:seconds |

Light counts as good while the sun is 3° to 20° above the slab's surface and clear of its skyline. NOTES.md has the other choices that were made.

## The day plan

Press `p` and set Guides to 1 or more, and the list of tours becomes a plan. A tour is then the walk, the stay and the same walk back. Its whole stay is in good light, it leaves at opening or later, and it's back by closing. Each row has its leaving time, countdown, guide, slab and time back. With 0 guides, there's no plan.

Each day's viewing periods on open trails are taken in the order that they end. Each gets one tour, at the earliest minute when a guide is free for all of it, or none if nothing fits. The live board plans from the current minute, so a tour that nobody sends slips for as long as it fits. A preview plans its whole day as if nothing had been sent, and then names each slab on an open trail that has no tour:

| Reason | Meaning |
|-|-|
| too little light | No period that day lasts the stay |
| outside hours | Even a free guide couldn't do it between opening and closing |
| no guide | Every guide is busy |

A guide's number sends them. The tour is saved, and heads the live list, marked "out", until its time back. Nothing that's edited afterward changes its guide or times. If its trail is closed meanwhile, a warning stays on the screen.

The row and the warning follow the slab if it's renamed or moved to another trail, and keep the last of those if it's deleted, even by hand. That goes for every copy and after a restart, once saves work. **What no running copy ever saw can't be known.** Copies read the file about once a second, so if you move a slab by hand and delete it before one has looked, there's no warning for its new trail. What a copy saw is also lost if it quits before it can save that, or before the tour reaches the file. And if two copies each saw a change that the other missed, and neither could be saved before the slab went, nothing says which was later. The copies then settle on one of them.

**Guides are taken to be back on time.** The board can't know that one is late or early. At the time back, the row and any warning go, and the guide can be sent again. To free a guide sooner, press their number and then `y`. That forgets the tour, so its period may be offered again.

## Extra tours

To send a tour that the plan doesn't offer, select a slab on the live board, and press `s` and then the guide's number. Esc sends nobody. The tour leaves in the minute when you press the number, and is the walk, the stay and the walk back. It may run outside opening hours, go to a slab that has had its tour or has a guide there, or go when the sun is too high or too low for good light.

From then on it's a sent tour like any other. The plan is made around it, which may move or drop other tours, and a period that its stay overlaps gets no further planned tour that day.

Nobody is sent if that guide is out or there's no such guide, if the trail is closed, or if the slab would be in the shade for any of the stay. The board then says why.

## Taking a slab off a closed trail

The program can't know whether you're respelling a trail or moving a slab. So when an edit takes a slab from a closed trail to an open one, it names the slab and both trails, and waits for one of these keys. The old trail stays closed either way.

| Key | What it does |
|-|-|
| y | Make the edit, and close the new trail too, for all its slabs |
| o | Make the edit, and leave the new trail open |
| Esc | Go back to the form, with what you typed |

## Sharing the file

Several copies can run on one file. An edit or a deletion is for the slab that you chose, and is refused if another copy has renamed that slab meanwhile. If two copies send one guide on overlapping tours, the one that's saved later is refused. Identical sendings count once. If they send different guides to one period, both tours stand.

To tell slabs apart, the program puts an `id` in the file for each one that it adds or renames. A file that you write by hand needs none. But a slab without an id is known only by its name, and so is one whose id you've removed, or pasted into a second slab. If you give such a slab's name to another by hand, while a copy has an edit or a deletion of it open or unsaved, that change goes to the slab that has the name now. If you just rename it, it counts as deleted. A tour that's out also loses track of a slab that's renamed in any way after its id was removed. Versions from before ids can't open a file that has one, and versions from before the day plan can't open a file that this one has saved.

## What's proved

The proofs take the calculated position of the sun as given, and go by whole minutes. They cover the rules, and not the keys, forms, screen or saving. So it's only tested that a key acts on the right slab, guide and minute, and that the result is shown and saved.

On every board:

- **No slab is recommended in the shade.** In every minute of a viewing period, the sun is above the slab's surface as the minute begins and ends, and above the skyline's straight lines at each hundredth of a degree that it passes. This is proved from the location, tilt, facing and skyline that the park holds. A tour that's been sent isn't checked again if those are edited.
- **The light is good.** At those times the sun is 3° to 20° above the surface and half a degree above the skyline, and a period doesn't end until that stops being so. For the skyline, the sun is taken to be at its lowest all through each minute.
- **There's time for the walk.** A tour allows for all of its legs, rounded up to a minute, if it sets off as its leaving minute begins. With no guides, it gets at least five minutes of good light, and the tours are in the order that they leave.
- **No tour is suggested or planned on a closed trail,** whatever the capitals or the spaces between the words of its name. The main countdown goes by the soonest listed period on an open trail.
- **Every slab is listed,** in the order of the period that's shown for it, and then of its name.
- **The live board is current.** It's for the minute when the clock was last read, and its tours leave in the 24 hours from then.
- **A planned tour can be worked.** It's the walk, the stay and the walk back, with all of the stay inside a viewing period. It leaves no earlier than opening, and is back by closing. Working out when those two are, by the park's clocks, is only tested.
- **No guide has two tours at once.** A guide's planned tours don't overlap, and nor do their sent ones. On the live board, none is planned to leave before that guide is back from all that were sent. A board can't allow for another copy's sending until it has seen it.

For each change that a ranger makes:

- **An extra tour can be worked.** It goes if the park has that guide, they're back from every tour, the trail is open, and all through the stay the sun is above the surface and half a degree above the skyline. Otherwise it's refused. It's the walk, the stay and the walk back.
- **A closed trail stays closed.** Closing a trail closes it on the board at once. No change but reopening that trail opens it, and nor does a preview, or going back to now.
- **A closed slab stays closed.** No edit takes a slab from a closed trail to an open one, unless the answer about that closed trail was `o`. An edit closes a trail only if the answer was `y`.
- **A change keeps the other slabs.** An edit or a deletion touches only the slab that was chosen, as far as its name and id can tell (see "Sharing the file"). An edit keeps the fields that weren't changed in the form, and never brings back a slab that's gone.
- **A park keeps its location.** No change but an edit of the location alters it, so a new park's first form can't replace another's.
- **A sent tour keeps its guide and times.** No change removes it or alters those, except canceling it, or sending the same guide two days or more after it's back.

To find good light quickly, the program skips the minutes in which the sun is too far from it. That it never skips good light is only tested. Provided that it doesn't, these are proved too:

- The period that's listed for a slab is its first in the next 366 days, and a slab is listed without one only if it has none.
- With no guides, no tour is missed. On an open trail, each period that can be reached with five minutes left has one, if that would leave in the next 24 hours, or on the previewed day. It arrives as the period starts. If it's too late for that, it leaves now, or as the previewed day begins.

## What's only tested

- The sun's position, against published examples and a second set of formulas. The proofs have their own copy of the formula for its angle to a slab, and that this is the right formula is tested against another.
- That no skip jumps over good light. A plain model tries every minute of random days, and of whole years at slabs that go months without light.
- That the sun stays clear between the ends of a minute, and that judging by whole minutes costs no more than 0.3° of its height above the skyline. It's followed by the second at random slabs.
- That no tour is listed twice.
- That different trails are told apart, and that invisible characters and styles of apostrophe or dash don't make another trail. What counts as a capital or a space is up to the Unicode library.
- That the plan follows its rule: the order of the periods and of the list, that each period gets a tour if one fits and no second one, and the reasons for having none. A plain model tries every minute and every guide in random parks. One step is proved: given the minutes in which a tour may leave, it gets the earliest in which a guide is free, and the lowest-numbered such guide.
- That the rest of the plan stays as it is while each tour is sent on time, with no extra ones. Random parks are worked for 30 hours, some across a change of the clocks.
- Which period an extra tour counts for. The plain model sends them at random too, and plans around them.
- That a number sends or cancels the right tour, the question that `s` asks, the warning about a closed trail, and that no sending is lost untold. Three copies send and cancel planned and extra tours at random, with failing saves. They also move and delete a guide's slab, by keys and by hand, while some of them miss changes.
- All that's on the screen. The printed leaving times, countdowns, walks and periods are compared with the model's in eight time zones, around changes of the clocks and in previews. Long names are tried in both lists, from 80 columns up. The print's shadow is tried with the sun on every side, and the lists' return to the top after random keys and waits.
- That the question is asked when it should be, and that an edit carries the key that was pressed.
- That no two slabs get the same id, that copies agree on ids, and that slabs without one aren't mixed up. Two copies make random changes with failing saves, and the file is edited by hand.
- The forms, and that what's typed into one stays off the board. Each is given random keys.
- Which minutes make up a previewed day.
- Saving, including a full disk, kills, power cuts and two copies that share a file. So is a file that appears during the first run, taking up the changes that another copy saved, and telling a ranger whose change clashed with them. One step of that is proved: putting the file's park on the board keeps its closures, but for any that this ranger has reopened and not yet saved.

The ranges of numbers, the order of Opens and Closes, and the uniqueness of slabs' names are checked as they're typed or read from the file. The program knows nothing of clouds.
