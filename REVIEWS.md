# Reviews

## 2027-01-08, of 55009db

Two minor bugs. I found no wrong layout, choice, cost or verdict.

### What I tried
- **Layouts and nights,** against trying every layout and every choice, in 1,159 generated houses of up to eight mounts. They had clashes, mirror-image ties, layouts over a limit and `always_on`. Of their 353,130 night rows, 120,694 fall short and 51,833 leave a heater off. Every choice, watt and yearly cost matched. This took the heat from the program.
- **The heat,** against a separate calculation with the same patches, in 1,018 generated houses, with heaters as near as 5 cm and surfaces as thin as 1 mm. No sampled point was above its peak, and the coldest patches agreed. I also ran `check` on 835 such houses. Three failed, all by bug 2. One didn't finish in 150 s, but it was a 1 m square shaft, 13 m high.
- **Odd files:** cut short, doubled, repeated fields, a byte order mark, CR LF, nulls, empty lists, and numbers at and past their ranges. Each was read rightly or refused with 2.
- **Speed,** with up to 80 mounts, the finest patches, bright rooms, and ten kinds of night.

### Bugs, worst first
**1. With nothing protected, `compare` is over a hundred times slower.** A committee might try this to see what its limits cost in warmth.
- Input: examples/wharenui.json with `"protected": []`. For the worst that I saw, also set `"patch_size": 0.115`, and make the one sleeping area `{"across": [0, 8], "along": [0, 14]}`.
- Right answer: a report in about a second. With `"protected": [{"name": "x", "on": "left_wall", "limit": 1000000}]`, which rules nothing out, those two files take 0.1 s and 0.5 s, and the search is complete.
- What it did: it took 15 s and 84 s, for layouts of the same watts and warmth. examples/large.json takes 27 s in the same way, against 0.9 s.

**2. `check` fails when a post ends just under a roof that's almost flat.** It takes a gap of a micrometre or less, so no measured house is likely to meet it.
- Input: examples/nights.json with `"ridge_height": 2.000001`, every mount's `up` at 1.9, and `"protected": [{"name": "Post", "on": "block", "across": [0, 0.2], "along": [3, 3.2], "up": [0, 2], "limit": 60}]`.
- Right answer: `They all match.`, by SPEC.md and rule 4 in NOTES.md. That's what it prints with a ridge of 2 or 2.00001.
- What it did: `The largest difference is 63533.51% of its tolerance.` and `MISMATCHES: 300`, with exit code 1. The post's peak in `compare` was unharmed.

### Known gaps that could hurt, for the owner to decide
- **Patches of 1 m get no warning, but can hide a carving that's over its limit.** Take examples/nights.json with one mount, for a lamp at across 0.15, along 3 and up 1.9, and protect the whole `roof` with a limit of 10. The lamp is recommended, with a peak of 8.69. With a `patch_size` of 0.1 the peak is 23.09. The default of 0.25 gives 37.19 here, but can be low too: 12.08 against 13.00, with the lamp at along 3.5 and up 1.8. Should the warning start lower, or depend on how near a heater is to the room's faces?
- **They hide cold guests too.** In examples/nights.json as it is, Layout 1 has 100.0% warmth, and its coldest patch gets 40.30. With the default patches, the same heaters give 29.38, Wānanga needs 3,500 W and not 2,300, and `Switched` is $503.92 and not $381.02.
- **The order of `mounts` decides which `always_on` heater gives way,** in a layout that's over a limit. So it could be the kaumātua's. The report does name it. This is the open question in NOTES.md.
- **A search can be cut short with fewer than README.md's "about 25" mounts, and then takes over a minute.** examples/large.json has 22. With guests on the whole floor and only the loose limit in bug 1, it's cut short after 76 s. The report says so, and suggests a higher `--effort`.

## 2027-01-08, of 308bafe

No new bug. The code hasn't changed since the review above, so its two bugs stand. I looked where it didn't.

### What I tried
- **Larger searches,** against trying every layout and every choice, in 996 generated houses: up to 22 mounts, up to ten kinds of heater, or up to 90 mounts on a small supply. Each ran with `--layouts 30`, and again with `--effort 1`. Of 17,269 layouts, those that weren't the best came with the caution, but for three in one house that had two heaters alike. Those were short by 0.01 W/m², over all the patches together. All 56,319 night rows matched. This took the heat from the program.
- **The maps,** shade by shade, in those houses, with and without `--night`. All 20,486 were right.
- **The model,** against tracing rays with no patches at all, in 863 generated houses at the default `patch_size`. Where the mean was over 1 W/m² and the heaters hung a metre or more from the walls, no peak was too low, and nine in ten were within about 3%. For heaters on the walls, see the first gap.
- **The same house, told another way:** mirrored each way, or with its mounts and heaters reversed, in 873 houses. The peaks agreed. examples/large.json gives the same report on one to four cores.
- **Extremes together,** such as 100 m rooms, 1 mm surfaces, megawatt heaters and 100 m patches, in 6,153 accepted files. None panicked or took 20 s. `check` passed on 112 more houses of round measurements.
- **The command line:** bad and huge options, a folder, a link, a pipe, its own report as input, a full disk, and names with macrons, joiners and control characters.

### Known gaps that could hurt, for the owner to decide
Unless it says otherwise, each starts from examples/nights.json with `patch_size` left out.
- **With a heater on a wall, the default patches can put a peak far too high, or a little too low, with no warning.** Keep one mount, for a lamp at across 0.1, along 3.125 and up 1.9, and protect the whole `roof` with a limit of 60. The report says `No heater can warm the guests`, since its peak is 96.19, and `check` passes with no warning. Traced rays give 33.7, and a `patch_size` of 0.1 gives 35.13 and recommends the lamp. In 348 houses with heaters 5 to 30 cm from a wall, peaks ran from 8% too low to 3.7 times too high, and one recommended layout had 62.7 on a roof with a limit of 60. This widens the first gap above, and a lower threshold for the warning wouldn't catch it.
- **Nothing shows how hot a guest gets.** Lower `left front` to an `up` of 0.6, and set the `target` to 60. The recommended layout puts about 450 W/m² on the bed below it. The tables give the coldest patch and the mean, and the map stops at `150%+`. Protecting the `floor` there does show it, and limits it. Should README.md suggest that?
- **A mount that a layout doesn't use can change its verdict.** Set the Tukutuku's limit to 61, and add a layout of your own with a strip at `right back`. It's `OVER A LIMIT`, at 61.40. Add a mount for a lamp at across 4.7, along 5 and up 1.5, and the same layout is `safe`, at 60.67. The most that I saw a peak move was 8%.
- **A block's mean counts the face that's hidden against a wall.** A poupou given as a block, at across [0, 0.05], along [3, 3.6] and up [0, 1.9], has a mean of 21.98. The same piece of `left_wall` has 42.90. Their peaks are 50.13 and 49.35, so the limit is still kept.
- **A search can be cut short with as few as 13 mounts,** if each allows four kinds of heater. That befell 18 of 1,075 generated houses of 10 to 24 mounts, after 8 to 25 s. In the two that I ran again, `--effort 500` finished the search, and in less time, under 6 s.
