#!/bin/sh
# Runs a lamp that's 10 cm from a wall through the built program. The default patches rule it out,
# with a warning. Patches of 10 cm are small enough to need none.
set -eu

cat > house.json <<'HOUSE'
{
  "name": "Whare moe",
  "room": {
    "width": 5, "length": 7, "wall_height": 2, "ridge_height": 3.8,
    "reflectance": {"floor": 0.2, "walls": 0.3, "roof": 0.3}
  },
  "supply_watts": 4000,
  "running": {"price_per_kwh": 0.2875, "hours_per_night": 9.5, "nights_per_year": 60},
  "sleeping": {"target": 40, "areas": [{"across": [3, 5], "along": [1, 6]}]},
  "heaters": [{"name": "lamp", "watts": 600, "radiant_share": 0.8}],
  "mounts": [{"name": "eave", "at": {"across": 4.9, "along": 3.125, "up": 1.9}, "heaters": ["lamp"]}],
  "protected": [{"name": "Kōwhaiwhai", "on": "roof", "limit": 60}]
}
HOUSE

status=0
"$PROGRAM" compare house.json > out || status=$?
test "$status" = 1
grep -q '^Mount "eave" is too near a wall to trust the peaks. Try a smaller patch_size.$' out

sed 's/"supply_watts"/"patch_size": 0.1, &/' house.json | "$PROGRAM" compare - > out
grep -q ' 1.55  35.13  60.00  *59%$' out
test "$(grep -c 'patch_size' out)" = 0
