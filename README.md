# Footprint Light Clock

A full-screen clock for the rangers of a fossil site. Shallow footprints stand out when sunlight skims the rock, so it follows the sun, counts down to each slab's next good light, and says when each tour should leave. Beside the board it draws the shadow in a sample print, and the sun's path over the selected slab's skyline, with the good light in green.

## Running it

    stet build
    cp sample-park.json tmp/park.json
    tmp/main tmp/park.json

The sample park is made up. To enter your own, name a file that doesn't exist yet, as in `tmp/main my-park.json`. Each change is saved as you make it. The screen needs about 80 by 24, and looks best with 256 colors or more. A wider one also shows each tour's walk and viewing period.

| Key | What it does |
|-|-|
| ↑ ↓ | Select a slab. Tab switches to scrolling the tours, and back |
| c | Close or reopen the selected slab's trail |
| ← → | Preview the day before or after |
| , . | Preview ten minutes earlier or later, to watch the shadow move |
| Enter | Preview the selected slab's next good light |
| g | Preview any date |
| n, Esc | Go back to now |
| a, e, d | Add, edit or delete a slab |
| l | Change the park's name, location or time zone |
| ?, q | List the keys, or quit |

## Describing a slab

| Field | Example | Meaning |
|-|-|-|
| Tilt | `12.5` | Degrees from level. A wall is 90, and an overhang is more |
| Facing | `SW` or `225` | The way that the surface looks out, which is downhill on a slope. Bearings are from true north, not magnetic |
| Skyline | `N:5 E:12.5 200:3` | Its height in degrees at each bearing, seen from the slab. Straight lines join these all the way around. `0` is an open horizon |
| Walk | `4:30 12 0:45` | Each leg from where tours gather, in minutes or minutes:seconds |

Light counts as good while the sun is 3° to 20° above the slab's surface and clear of its skyline. NOTES.md has the other choices that were made.

## What's proved

These hold for every board that the program makes:

- In every minute of a viewing period, the calculated sun is above the slab's surface as the minute begins and ends, and above all of the skyline that it passes.
- A tour leaves early enough for all the legs of its walk, and by less than a minute more.
- No tour goes to a slab whose trail is closed. Closing a trail puts it on the board's list of closed ones, and no change but reopening a trail shortens that list.
- Every slab is listed, in the order of the periods that were found.

## What's only tested

- The sun's position and its angle to a slab, against published examples, and the skyline's height between sightings.
- That the sun stays clear between the ends of a minute, and that no period or tour is missed. Both are compared with plain models.
- That a trail's name matches in any capitals.
- The screen, the pictures, the forms, time zones and saving, including a full disk and two copies that share a file.

The ranges of numbers and the uniqueness of slabs' names are checked as they're typed or read from the file. The program knows nothing of clouds.
