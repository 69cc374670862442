# Warmth in the Meeting House

`warmth` compares radiant heater layouts for a Māori meeting house. The committee describes its house, where heaters may go, and how much heat each carving and woven panel may get. The command finds the warmest layout that keeps those rules, and some cheaper ones. For each it prints a map of the floor's warmth, the running cost and the exposure of every protected surface.

    stet build -o tmp/warmth
    tmp/warmth compare examples/wharenui.json
    tmp/warmth check examples/wharenui.json

```
                  Watts  Warmth  Coldest   Mean  A night     A year
Layout 1         10,950   97.7%    26.47  46.77   $31.54  $1,892.16  recommended
Layout 2          9,750   95.2%    20.56  43.03   $28.08  $1,684.80  safe, and cheaper
Layout 3          8,700   90.9%    16.93  38.92   $25.06  $1,503.36  safe, and cheaper
Four big strips   7,200   81.1%     7.05  37.27   $20.74  $1,244.16  your own, and OVER A LIMIT
```

- `compare` shows three layouts, or `--layouts N`, and any of the committee's own. [test/small.out](test/small.out) is a whole report. With more than about 25 mounting places the search may be cut short. The report then says so, and `--effort 500` searches ten times as long.
- `check` repeats the radiant exchange by a slow, plain calculation. **The tolerance is 0.1% of each total, plus 0.001 W/m² for each radiant kilowatt.**

The exit code is 1 if no layout can be recommended or the check fails, 2 for a bad file or option, and 3 if output was lost.

## The committee's file
Start from [examples/wharenui.json](examples/wharenui.json). **Its limits are made up, and aren't conservation advice.**

Lengths are in metres. Looking in from the door, `across` is measured from the left wall, `along` from the front wall and `up` from the floor. Heat is what the heaters add, in W/m².

| Field | What it gives |
|-|-|
| `name` | The report's title |
| `room` | `width`, `length`, `wall_height` and `ridge_height`, and the `reflectance` of the `floor`, `walls` and `roof` for the heaters' infrared |
| `supply_watts` | The most that the heaters may draw together |
| `running` | `price_per_kwh` in dollars, `hours_per_night` and `nights_per_year` |
| `sleeping` | The `target` heat, and the `areas` where guests sleep |
| `heaters` | Each kind's `name`, `watts`, the `radiant_share` of those watts, and its `length` if it's a strip |
| `mounts` | Each permitted place's `name`, where it's `at`, the `heaters` allowed there, and a point to `aim` at, unless it faces straight down |
| `protected` | Each surface's `name`, its `limit`, and what it's `on`: `left_wall`, `right_wall`, `front_wall`, `back_wall`, `roof`, `floor`, or `block` for a post or beam. `across`, `along` and `up` are each `[from, to]`, or the whole room if left out |
| `layouts` | Optional. Layouts of your own, each with a `name`, and `heaters` that gives a heater for each mount it uses |
| `patch_size` | Optional. The longest side of a patch, 0.25 by default. Larger patches can hide cold spots |

## The model
Heaters and surfaces spread heat by the cosine law, so a heater with a focusing reflector will be hotter in its beam than is shown. Every patch exchanges heat with every other, and reflections are followed until they die away. Air temperature, humidity, and heat that's absorbed and later given off are left out. Posts, beams and guests cast no shadows and reflect nothing. Fire clearances are for the installer to check.

A surface's peak is a ceiling for all of it, with a small margin for the heat between the points where it's calculated.

## Speed
On four cores with AVX-512, the example (6,640 patches, 15 mounts) takes 0.07 s to compare and about 25 s to check. [examples/large.json](examples/large.json) (30,650 patches, 22 mounts, 70 surfaces) takes about 0.25 s and 55 MB to compare, or 0.4 s with AVX2. A check at that size needs 8 GB.

- **Between patches,** every pair is exchanged with its own view factor, but no matrix is kept. The room's symmetry leaves a quarter of the pairs (src/quarter.stet). Those on the floor, side walls and roof repeat along the house, and are summed as waves (src/lengthwise.stet). The gables' are worked out as they're needed (src/gables.stet).
- **At a protected surface,** the heat that distant patches reflect is interpolated, well within the tolerance (src/probes.stet). `check` covers this too.
- **The search** groups neighbouring mounts into zones, and rules out ways of filling each (src/branch.stet). A second search, which adds a heater at a time, takes the houses that suit it and any that the first can't finish.

## What's proved, and what's tested
**Proved**
- The safety check accepts a layout exactly when each heater has a mount of its own that allows it, the watts are within the supply, and the heaters' calculated heat adds up to no more than the limit at each calculated point of each protected surface.
- Given a layout's watts, its cost is right to the nearest cent.

**Checked on every run**
- Each layout that the search returns passes that safety check, or the program stops. It's proved that none skips the check.

**Only tested**
- The heat itself. The SIMD totals are compared with the plain calculation's in generated rooms, and the plain one with published formulas. In a sample room, the heat absorbed is within 1% of the heat radiated.
- That the ceiling covers the heat between the calculated points.
- Packing the calculated heat into the form that the safety check reads.
- That a complete search finds the best layouts. Both searches are compared with trying every one, in small generated cases, and with each other in larger ones.
- Reading the file, placing surfaces in the room, and printing the report.
