# Notes

## Open questions about the spec
None.

## Rules that must always hold
1. A heater goes only at a mounting place where we allow that heater, and no place gets two.
2. The heaters of a layout never draw more watts than our supply.
3. No recommended layout puts more heat on any part of a carving or panel than our limit for it.
4. The fast exchange totals match a plain calculation within the stated tolerance.
5. No heat is invented or lost: what the heaters radiate is what the room absorbs, apart from the patches' small error, which `check` prints. Small means a printed figure of at most 5.00%, and `check` warns of any more.
6. We aren't told to pay more, or sleep colder, than another safe layout that can be hung would have us, unless the report says that its search was cut short.
7. No layout that's recommended or called safe has a heater less than 5 cm from another, from the room's faces or from a protected block.
8. Whatever we're told to switch on belongs to that layout and keeps every surface within its limit, even if the whole layout doesn't.
9. No guest gets less than that night's `keep_percent` promises, unless its row says `falls short`. The promise is that share of the lesser of the night's target and what the whole layout gives the guest's patch.
10. We never pay for a heater that the night neither asks for nor needs, unless the report says that its search was cut short. So no safe choice that's warm enough, and keeps the same `always_on` heaters on, draws fewer watts than the one we're given.
11. A layout's heaters at a night's `always_on` mounts are on that night, even if a search is cut short, unless together they'd break rule 8. The report then names each that's left off.
12. A row's watts and costs count every heater that it says to switch on.
13. If anything is protected, and a heater may hang nearer to a wall than `patch_size`, we're warned.
14. How a name's accents are stored never changes a layout, a figure or a refusal.

## Other rules that a user would notice
- A surface's limit is the most radiant heat, in W/m², that the heaters may add at any point of it. It isn't a temperature, a humidity or a dose over the night.
- Ratings are whole numbers of watts, and all of a rating counts against the supply, not just the radiant part.
- One layout is warmer than another if the sleeping patches' shortfalls below the target add up to less. Heat above the target earns nothing, and guests have no upper limit.
- Of equally warm layouts the cheaper wins, and then the one whose most exposed surface gets the smaller share of its limit. If that ties too, as mirror images can, or nothing is protected, either may be shown, but the same file always gives the same report.
- Of heaters that differ only in name, the search uses the first in `heaters` that the mount allows.
- Each alternative that's shown is the warmest that costs at least a tenth less than the one before, for a full house with everything on.
- `--effort` limits each of two searches. If both are cut short, the report has the best that either found.
- Of a night's choices that are warm enough and draw the same watts, the warmer wins, by that night's patches and target, and then the one whose most exposed surface gets the smaller share of its limit. A choice that falls short is ranked as layouts are, by that night's patches and target.
- In a layout that's over a limit, the `always_on` heaters come before the other guests' warmth. They stay on even if the row then falls short, and wouldn't without them.
- Each layout's search for each night gets the whole `--effort`, and so do the two searches for a choice that falls short. However many are cut short, the caution appears once, and a safe layout's choices are still warm enough. With a layout that's over a limit, a cut-short search may miss a choice that's warm enough.
- If only a night's search is cut short, the report still says when no safe layout reaches the target, or none can be recommended.
- If no safe layout reaches the target, the warmest is still recommended, the report says so, and the exit code is 0.
- A layout may use exactly the supply, and reach exactly a limit. Each heater's heat is rounded to 0.01 W/m², up at a protected surface and down on the floor.
- A surface's mean includes the usual margins on direct and reflected heat, but not the larger one that its peak gets where the heat changes fast.
- A block's face that's flush with the room's gets no heat. Across any gap, however narrow, it gets what the room's face reflects there, since blocks cast no shadows. The exception is an even gap of under a nanometre, which gets none, but still counts toward the mean.
- A layout of the committee's own that's empty, uses a heater where it isn't allowed or exceeds the supply is a mistake in the file. One that breaks a limit is shown and flagged.
- The layouts that are found are numbered in order, but skip any number that the committee has used in a name such as "Layout 1".
- A floor patch is slept on if its centre is in a sleeping area, and every area has to hold such a centre.
- A heater takes up a straight line of its whole length, centred on its mount, or a point if it has no length. It lies level and square to its aim, or along the house if it faces straight down. Its heat comes from a row of points, at most 10 cm apart.
- The whole line of every heater that a mount allows has to be 5 cm clear of the room's faces and of protected blocks, or the file is refused. If it's too near several, the message names the room's faces, or else the first such block in `protected`.
- For the warning about a heater near a wall, the distance is measured level, as `across` and `along` are, even from a heater that's above the eaves. The roof, the floor and blocks aren't walls.
- Two heaters clash if the lines that they take up come less than 5 cm apart anywhere. Exactly 5 cm is allowed, give or take a nanometre for rounding. Mounts may be close, or share a position.
- A clash in a layout of the committee's own is a mistake in the file, which is reported after any other in that layout. It names the first mount in `mounts` that has a clash, and the first that it clashes with.
- The part of a protected surface that would be above the roof is cut off.
- A map leaves out a mount's number if it would run into another.
- Unknown fields and repeated names are refused. Any number of sleeping areas may have no name.
- Names are printed with their accents composed, as Unicode's NFC has them.
- A mistake in a night's areas is reported before one in its `always_on`, and both before a wrong total of nights.
- The ranges are: room dimensions of 1 to 100 m, reflectances to 0.95, a target to 600 W/m², watts and limits to a million, a price to $100 a kWh, and at most 32,000 patches.
