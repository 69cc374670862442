{
  "name": "Drawn",
  "room": {
    "width": 4.93, "length": 6.5, "wall_height": 2.32, "ridge_height": 3.48,
    "reflectance": {"floor": 0.49, "walls": 0.31, "roof": 0.44}
  },
  "supply_watts": 9000,
  "running": {"price_per_kwh": 0.4887, "hours_per_night": 8.01, "nights_per_year": 208},
  "sleeping": {
    "target": 74.05,
    "areas": [{"across": [0, 1.6], "along": [0.18, 6.5]}, {"across": [2.93, 4.93], "along": [1, 4.38]}]
  },
  "heaters": [{"name": "h0", "watts": 1200, "radiant_share": 0.77, "length": 1}],
  "mounts": [
    {"name": "m0", "heaters": ["h0"], "at": {"across": 1.16, "along": 3.53, "up": 1.72},
      "aim": {"across": 1.09, "along": 4.68, "up": 0.33}}
  ],
  "protected": [
    {"name": "Panel", "on": "left_wall", "along": [1.26, 2.26], "limit": 9.9},
    {"name": "Its corner", "on": "left_wall", "along": [2.258, 2.26], "up": [0, 0.002], "limit": 900}
  ]
}
