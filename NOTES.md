# Notes

## Open questions about the spec
None.

## Rules that must always hold
1. A heater goes only at a mounting place where we allow that heater, and no place gets two.
2. The heaters of a layout never draw more watts than our supply. All of a rating counts, and not just the radiant part.
3. No layout that's recommended or called safe puts more heat on any point of a carving or panel than our limit for it. Nor does anything that we're told to switch on, even if its whole layout would.
4. No layout that's recommended or called safe has a heater less than 5 cm from another, from the room's faces or from a protected block.
5. The fast exchange totals match a plain calculation within the stated tolerance.
6. No heat is invented or lost: the room absorbs what the heaters radiate, to within a printed 5.00%, or else `check` warns us.
7. We aren't told to pay more, or sleep colder, than another safe layout that can be hung would have us, unless the report says that its search was cut short.
8. Whatever we're told to switch on belongs to that layout, and its row's watts and costs count all of it.
9. No guest gets less than that night's `keep_percent` promises, unless its row says `falls short`.
10. We never pay for a heater that the night neither asks for nor needs, unless the report says that its search was cut short. So no safe choice that's warm enough, and keeps the same `always_on` heaters on, draws fewer watts than the one we're given.
11. A layout's heaters at a night's `always_on` mounts are on that night, even if a search is cut short or the row then falls short, unless together they'd break rule 3. The report then names each that's left off.
12. If anything is protected, and a heater may hang nearer to a wall than `patch_size`, we're warned.
13. How a name's accents are stored never changes a layout, a figure or a refusal.

## Other rules that a user would notice
### Ranking
- One layout is warmer than another if the sleeping patches' shortfalls below the target add up to less. Heat above the target earns nothing. A night's choices are measured by that night's patches and target.
- Layouts, and choices that fall short, are ranked by warmth and then by watts. Choices that are warm enough are ranked by watts and then by warmth. A tie goes to the one whose most exposed surface gets the smaller share of its limit. If that ties too, or nothing is protected, either may be shown, but the same file always gives the same report.
- Each alternative is the warmest layout that draws at least a tenth less than the one before.
- Of heaters that differ only in name, the search uses the first in `heaters` that the mount allows.
- If no safe layout reaches the target, the warmest is still recommended, the report says so, and the exit code is 0.

### Searches that are cut short
- Every search gets the whole `--effort`: each of the two for layouts, each layout's for each night, and each of the two for a choice that falls short. If both of a pair are cut short, the report has the best that either found.
- However many are cut short, the caution appears once. If only a night's search is, the report still says when no safe layout reaches the target, or none can be recommended.
- In a layout that's over a limit, a search that's cut short may miss a choice that's warm enough.

### Measuring
- A limit is on radiant heat. It isn't a temperature, a humidity or a dose over the night.
- A layout may use exactly the supply, and reach exactly a limit. Each heater's heat is rounded to 0.01 W/m², up at a protected surface and down on the floor. A gap of exactly 5 cm is allowed, give or take a nanometre for rounding.
- A heater lies level and square to its aim, or along the house if it faces straight down. One that has no length is a point. Its heat comes from a row of points, at most 10 cm apart.
- For the warning about a heater near a wall, the distance is measured level, even from a heater that's above the eaves.
- A floor patch is slept on if its centre is in a sleeping area, and every area has to hold such a centre.
- The part of a protected surface that would be above the roof is cut off, and one that's wholly above it is refused.
- A surface's mean includes the usual margins on direct and reflected heat, but not the larger one that its peak gets where the heat changes fast.
- A block's face that's flush with the room's gets no heat. Across any gap, however narrow, it gets what the room's face reflects there. The exception is an even gap of under a nanometre, which gets none, but still counts toward the mean.

### Refusals
- Unknown fields and repeated names are refused. Any number of sleeping areas may have no name.
- The ranges are: room dimensions of 1 to 100 m, reflectances to 0.95, a target to 600 W/m², whole watts to a million, limits to a million, a price to $100 a kWh, and at most 32,000 patches.
- A layout of the committee's own is refused if it's empty, uses a heater where it isn't allowed or exceeds the supply. A clash is reported after any of those, and the message names the first mount in `mounts` that has one, and the first that it clashes with. A layout that only breaks a limit is shown and flagged.
- If a heater that a mount allows is too near several things, the message names the room's faces, or else the first such block in `protected`.
- A mistake in a night's areas is reported before one in its `always_on`, and both before a wrong total of nights.

### The report
- The layouts that are found are numbered in order, but skip any number that the committee has used in a name such as "Layout 1".
- A map leaves out a mount's number if it would run into another.
- Names are printed with their accents composed, as Unicode's NFC has them.
