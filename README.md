# Warmth in the Meeting House

`warmth` compares radiant heater layouts for a Māori meeting house, so that overnight guests can sleep warmly without the carvings and woven panels being overheated. The committee describes its house, where heaters may go, and how much heat each carving and panel may get. The command finds the warmest layout that keeps those rules, and some cheaper ones.

## Comparing layouts
From the top of this project, build the program and run it on the example house:

    stet build -o tmp/warmth
    tmp/warmth compare examples/wharenui.json

The report begins with a plan of the house and a summary of the layouts:

```
An example wharenui
14 m long and 8 m wide, in 6,640 patches. The supply is 16,000 W.
Heat is in W/m², and the target where guests sleep is 40.00.

     ┌────────────────────────────────────────────────────────┐
     │      ============================================      │
     │      ============================================      │
     │      ============================================      │
     │      ============================================      │
     │      =1=======2========3=======4=======5========6      │
     │                                                        │
     │                                                        │
     │                                                        │
door │          13                14                15        │
     │                                                        │
     │                                                        │
     │      =7=======8========9=======10======11=======12     │
     │      ============================================      │
     │      ============================================      │
     │      ============================================      │
     │      ============================================      │
     └────────────────────────────────────────────────────────┘
     = is where guests sleep, and the numbers are mounting places.

                  Watts  Warmth  Coldest   Mean  A night     A year
Layout 1         10,950   97.7%    26.47  46.77   $31.54  $1,892.16  recommended
Layout 2          9,750   95.2%    20.56  43.03   $28.08  $1,684.80  safe, and cheaper
Layout 3          8,700   90.9%    16.93  38.92   $25.06  $1,503.36  safe, and cheaper
Four big strips   7,200   81.1%     7.05  37.27   $20.74  $1,244.16  your own, and OVER A LIMIT
Warmth is how much of the target the sleeping areas get. At 100%, all of them reach it.
No safe layout reaches the target everywhere.
```

`Coldest` and `Mean` are the heat where guests sleep. "Four big strips" is a layout that the committee proposed itself, and it would overheat a protected surface.

The rest of the report isn't shown here. It has a section for each layout, with a map of the floor's warmth, the heaters to hang, and each protected surface's mean and peak heat beside its limit. [test/small.out](test/small.out) is a whole report on a smaller house.

`compare` shows up to three of the layouts that it finds, or as many as `--layouts N` asks for, and all of the committee's own. It exits with 1 if no layout can be recommended, with 2 for a bad file or option, and with 3 if its output was lost.

## The committee's file
The committee describes its house in a JSON file. To write one, start from [examples/wharenui.json](examples/wharenui.json). **Its limits are made up, and aren't conservation advice.**

Lengths are in metres. Looking in from the door, `across` is measured from the left wall, `along` from the front wall and `up` from the floor. Heat is what the heaters add, in W/m². A *mount* is a place where the committee allows a heater, and a *patch* is one of the small pieces that the floor, walls and roof are divided into.

| Field | What it gives |
|-|-|
| `name` | The report's title |
| `room` | `width`, `length`, `wall_height` and `ridge_height`, and the `reflectance` of the `floor`, `walls` and `roof` for the heaters' infrared |
| `supply_watts` | The most that the heaters may draw together |
| `running` | `price_per_kwh` in dollars, `hours_per_night` and `nights_per_year` |
| `sleeping` | The `target` heat, and the `areas` where guests sleep. Each has `across` and `along`, and may have a `name` |
| `heaters` | Each kind's `name`, `watts`, the `radiant_share` of those watts, and its `length` if it's a strip |
| `mounts` | Each permitted place's `name`, where it's `at`, the `heaters` allowed there, and a point to `aim` at, unless it faces straight down |
| `protected` | Each surface's `name`, its `limit`, and what it's `on`: `left_wall`, `right_wall`, `front_wall`, `back_wall`, `roof`, `floor`, or `block` for a post or beam. `across`, `along` and `up` are each `[from, to]`, or the whole room if left out |
| `layouts` | Optional. Layouts of your own, each with a `name`, and `heaters` that gives a heater for each mount it uses |
| `nights` | Optional. The [kinds of night](#kinds-of-night) in a year |
| `patch_size` | Optional. The longest side of a patch, 0.25 by default. Larger patches can hide cold spots, and misjudge the reflected heat |

Names that Unicode calls canonically equivalent are the same name, in the file and in `--night`. So an ā may be stored as one character, or as an a and then a macron. Nothing else is forgiven: `Wananga` and `wānanga` aren't `Wānanga`.

A heater takes up a straight line of its whole length, centred on its mount. All of that line has to be at least 5 cm from the room's faces and from protected blocks, or the file is refused. Mounts may be close or share a position, so to let the command choose an aim, list the mount once for each. Two heaters whose lines come less than 5 cm apart *clash*. No layout that's found has a clash, and one in a layout of your own is a mistake in the file.

## Kinds of night
The house is seldom full, so `nights` can list the kinds of night that a year has. These are from [examples/nights.json](examples/nights.json):

```json
"nights": [
  {"name": "Tangihanga", "count": 7, "areas": ["left", "right"]},
  {"name": "Wānanga", "count": 31, "areas": ["left", "back corner"]},
  {"name": "Mild hui", "count": 9, "areas": ["right", "left"], "target": 22},
  {"name": "Whānau", "count": 13, "areas": ["back corner"], "keep_percent": 80}
]
```

Each has a `name`, its `count` in a year, and the names of the `areas` that are slept in. The counts have to add up to `nights_per_year`. A night's `target` is the house's unless it has its own, and its `keep_percent` (1 to 100) is 90 by default. It may also [keep some heaters on](#heaters-that-stay-on).

Layouts are still found and ranked for a full house with everything on. Each layout's section then ends with what to switch on. This is just that table, for Layout 1 in the report of `tmp/warmth compare examples/nights.json`:

```
Kind of night  Nights  Watts  Warmth  Coldest  A night   A year  Switch on
Tangihanga          7  3,500  100.0%    40.30    $9.56   $66.92  1 2 3 4 5
Wānanga            31  2,300   98.7%    37.13    $6.28  $194.74  1 2 5
Mild hui            9  2,400  100.0%    31.66    $6.56   $59.00  1 2 3 4
Whānau             13  1,700   96.2%    34.01    $4.64   $60.36  2 5
```

- A choice of heaters is *warm enough* if every patch that's slept on gets at least `keep_percent` of the night's target, or of what the whole layout gives it if that's less. The row has the safe choice that's warm enough for the fewest watts.
- A layout of your own that's over a limit may have no such choice. The row then has its warmest safe one, and says `falls short`.
- The summary's `Switched` column adds up a layout's yearly costs from this table. An alternative is `safe, but no cheaper` unless that figure is below those of all the layouts above it.
- `tmp/warmth compare examples/nights.json --night "Mild hui"` shows each layout's map, heaters and exposures as they are on that night. [test/mild_hui.out](test/mild_hui.out) is that report with `--layouts 1`.

### Heaters that stay on
A night's `always_on` lists mounts by name, in any order, such as the one over the kaumātua's mattresses:

```json
{"name": "Whānau", "count": 13, "areas": ["back corner"], "keep_percent": 80, "always_on": ["left front"]}
```

Wherever a layout has a heater at one of those mounts, it's on that night, even if the guests would be warm enough without it. A mount that the layout leaves empty is passed over. The night's choice is made as above, but among the choices that have those heaters on, and their heat, watts and costs count like any other's. So the Whānau row above becomes `1 2 5`, for 2,300 W. A name that isn't one of the mounts, or is listed twice, is a mistake in the file.

**The limits come first.** In a layout of your own that's over a limit, those heaters may be over one by themselves. They're then taken in the order of `mounts`, and each stays on only if it's safe with those kept before it. A line like this one, below the table, names the rest:

```
To stay within the limits, Wānanga has to leave "right back" off.
```

## Checking the figures
    tmp/warmth check examples/wharenui.json

`check` repeats the radiant exchange by a slow, plain calculation, which takes about a minute for this house. **The tolerance is 0.1% of each total, plus 0.001 W/m² for each radiant kilowatt.** It ends with `They all match.`, or else counts the mismatches and exits with 1. Its other exit codes are those of `compare`.

### Warnings about patches
Either command may give one of two warnings, which change no figure or exit code.
- They warn that the patches are too large to trust if `patch_size` is **above 1**. `check` also does so if its printed figure for the absorbed heat is **above 5.00%**.
- Otherwise, they warn if anything is protected and a mount allows a heater whose line comes **less than `patch_size` from one of the four walls**, whether or not a layout uses it. The peaks may then be far too high or too low. The warning names the first such mount. **It's a rule of thumb,** so a peak can be out with no warning. If one is close to its limit, try a smaller `patch_size`.

## The model
Heaters and surfaces spread heat by the cosine law, so a heater with a focusing reflector will be hotter in its beam than is shown. Every patch exchanges heat with every other, and reflections are followed until they die away. Air temperature, humidity, and heat that's absorbed and later given off are left out. Posts, beams and guests cast no shadows and reflect nothing. A heater's width and its fire clearances are for the installer to check.

A surface's peak is meant as a ceiling for all of it, edges included, so it has a margin for the heat between the points where it's calculated. That's about 2% of the reflected heat, and about 1% of the direct heat where a heater faces the surface. Toward the edge of a heater's light it grows, to as much as half of the little direct heat there. Where the reflected heat changes fast, as it can near another face of the room, there are more points (src/spots.stet), and its margin grows to about 10%, or now and then more with large patches.

A block's mean is over its exposed faces only. One that's flush with a wall, the floor or the roof doesn't count, but one that stands off by any gap does.

## Known limits
- **A search can be cut short.** That's likely with more than about 25 mounts, or with heaters that are nearly alike, but it can happen with fewer. With guests on the whole floor and nothing protected, the search of the large example's 22 mounts is cut short after more than a minute. The search for what to switch on can be cut short too, in a layout of more than about 30 heaters. The report says when any search was, and `--effort 500` searches ten times as long.
- **Guests have no upper limit,** and the report doesn't show how hot the hottest bed gets. To give them a limit, and see their peak, protect the `floor` where they sleep.
- **A mount that a layout doesn't use can move that layout's peaks a little,** and so change its verdict. That's because a surface is measured more closely near every place where a heater may hang.
- **Don't copy the 1 m patches in examples/nights.json.** They get no warning, but they hide cold spots. They show a coldest patch of 40.30 W/m², where the default size gives the same heaters about 29.

## What's proved, and what's tested
The checks of the committee's rules are proved, and so is adding up each layout's watts, costs and peaks for the report's tables. The calculation of the heat is only tested, and so is whether a search finds the best answer. `stet prove --thorough` checks the proofs, and `stet test --thorough --scripts` runs the tests.

### Proved
The proofs take the house as it was read, the distances as they were measured, and the heat as it was calculated. On the floor, that's one figure for each patch. A protected surface has a *reading* at each of a grid of points, which includes the margin. The proofs end at the cells of the report's tables.
- The safety check accepts a layout exactly when:
  - each heater has a mount of its own that allows it
  - none is less than 5 cm from another, from the room's faces or from a protected block
  - the watts are within the supply
  - the heaters' readings add up to no more than the surface's limit, at every point of its grid.
- No reading is changed or dropped on being stored.
- A layout that the report recommends, or calls safe, passes the safety check. One that it calls over a limit has readings that are over one.
- A layout's tables have its own heaters, mounts and watts, its costs to the nearest cent, and each surface's peak, limit and `OVER`. A peak is the highest total of the readings at any one point.
- Each alternative draws at least a tenth less than the layout before it.
- Whatever a night's row says to switch on belongs to that layout, and passes the safety check, even if the whole layout doesn't. The row has that choice's watts and costs, and `--night` has its heaters and peaks.
- A night's row says `falls short` exactly when one of its patches gets less than `keep_percent` promises.
- A night's `always_on` heaters are all on, unless they're over a limit together. Any that's off is among those listed as left off. That no other heater is listed is only tested.
- A house has a warning about its patches exactly when `patch_size` is above 1, or something is protected and a mount allows a heater less than `patch_size` from a wall. Measuring that distance, choosing the warning and the mount that it names, and printing it are only tested.

### Checked on every run
The searches aren't proved to find only safe layouts and choices, to use only a layout's own heaters, or to keep the `always_on` ones on. Those rules hold because each answer is checked before it's shown, and the program stops if one fails. It's proved that none skips the check.

### Only tested
- **The heat itself isn't proved.** The SIMD totals are compared with the plain calculation's in generated rooms, in bright passages, across narrow gaps and at roofs that are almost flat, and the plain one with published formulas. The heat absorbed is within 1% of the heat radiated in a sample room, and within 0.01% in generated rooms that reflect nothing. It can be out by 6% in a bright room with a heater in a corner, and by far more if the patches are longer than the room is high or wide. `check` prints that figure, and warns above 5.00%, but doesn't fail for it.
- **A peak is meant to cover the heat between the points.** The margin on direct heat is derived by hand, and the one on reflected heat was set by trial, so it's no guarantee. Peaks are compared with the plain calculation along the edges of generated surfaces, and beside a single bright patch. A peak can fall short in the last micrometre of a post or a beam that stands a few micrometres from a wall or the floor.
- **A block's mean should leave out just its flush faces.** It's compared with the plain calculation's, for blocks that touch or nearly touch each face of the room.
- **A complete search should find the best layouts,** and find one whenever there is one. Both searches are compared with trying every one, in small generated cases, and with each other in larger ones, with and without clashes. A script times houses with nothing protected against those with a loose limit.
- **A complete search should find the best choice for a night,** and a safe layout's choice should never fall short, even if its search is cut short. Choices are compared with trying every one, in generated layouts of up to eight heaters, safe and unsafe, with and without `always_on`. The same tests show that no heater is on that's neither asked for nor needed, and which ones stay on when those asked for are over a limit.
- **Measuring the 5 cm is only tested,** and so is refusing a file for it. Clashes are compared with a separate formula among crowded mounts, and clearances with points all along generated strips.
- **Reading the file is only tested.** So are placing each surface and its grid in the room, and working out each heater's heat from its own rating and place. So are finding a night's patches, target, `keep_percent` and `always_on` mounts, and the night that `--night` names.
- **The way that an accent is stored should change nothing.** Reports and refusals are compared for files whose macrons are stored at random.
- **Setting the tables out on the page is only tested.** So is writing the costs as dollars, the numbers under `Switch on`, and the line about heaters that are left off.
- **The rest of the report is only tested too.** That covers its maps, its cautions, adding up `Switched` and calling a layout cheaper by it, and the figures for warmth, means and shares of a limit. A test reads the printed tables back, and works each figure out again. The nights' figures are compared with worked cases.

## Speed
On four cores with AVX-512, the example (6,640 patches, 15 mounts) takes about 0.12 s to compare and 45 s to check. [examples/large.json](examples/large.json) (30,650 patches, 22 mounts, 70 surfaces) takes about 0.3 s and 65 MB to compare, and ten kinds of night add about 0.1 s. A check at that size needs 8 GB. A house with nothing protected is about as quick as it is with a limit that rules nothing out.

- **Between patches,** every pair is exchanged with its own view factor, but no matrix is kept. The room's symmetry leaves a quarter of the pairs (src/quarter.stet). Those on the floor, side walls and roof repeat along the house, and are summed as waves (src/lengthwise.stet). The gables' are worked out as they're needed (src/gables.stet).
- **At a protected surface,** the heat that distant patches reflect is interpolated, well within the tolerance (src/probes.stet). `check` covers this too.
- **The search** groups neighbouring mounts into zones, and rules out ways of filling each (src/branch.stet). A second search, which adds a heater at a time, takes the houses that suit it and any that the first can't finish.
- **For each kind of night,** a third search tries heaters on and off, and watches only the few patches that have been too cold (src/cheapest.stet).

## Finding your way in the code
`compare` in src/main.stet takes these steps. [NOTES.md](NOTES.md) has the rules that they have to keep.
1. house_file.stet reads the file into the types of house.stet, and refuses any mistake.
2. study.stet works out what each heater would do alone at each mount. exchange.stet follows the reflections, and exposure.stet reads each protected surface at the points that gauges.stet lays out.
3. search.stet finds the layouts, and rules.stet checks them. Every search is given a brief (brief.stet), and ranks what it finds by ranking.stet.
4. comparison.stet gives each layout its verdict, and has switching.stet choose each night's heaters.
5. report.stet sets it all out as text.

A module's tests are beside it, and the end-to-end ones are in src/main.tests and src/main_*.tests. They share the houses in samples.tests, the random inputs in generators.tests and the plain versions in slow_models.tests.
