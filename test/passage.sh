#!/bin/sh
# Checks the hardest case for the vector code's rounding: lamps 5 cm from the faces of a narrow
# passage, in fine patches, so that its near end gets a million times the heat of its far end.
set -eu

"$PROGRAM" check - > out <<'HOUSE'
{
  "name": "Passage",
  "room": {
    "width": 1, "length": 8, "wall_height": 1, "ridge_height": 1,
    "reflectance": {"floor": 0.95, "walls": 0.4, "roof": 0.05}
  },
  "patch_size": 0.07,
  "supply_watts": 1000,
  "running": {"price_per_kwh": 0.32, "hours_per_night": 9, "nights_per_year": 60},
  "sleeping": {"target": 40, "areas": [{"across": [0, 1], "along": [0, 2]}]},
  "heaters": [{"name": "lamp", "watts": 1000, "radiant_share": 1}],
  "mounts": [
    {"name": "corner", "heaters": ["lamp"], "at": {"across": 0.05, "along": 0.05, "up": 0.05},
      "aim": {"across": 0, "along": 0, "up": 0}},
    {"name": "floor", "heaters": ["lamp"], "at": {"across": 0.05, "along": 0.5, "up": 0.05}}
  ],
  "protected": [
    {"name": "Near", "on": "left_wall", "along": [0, 1.5], "limit": 50},
    {"name": "Far", "on": "back_wall", "limit": 50}
  ]
}
HOUSE
grep -q '^They all match.$' out
