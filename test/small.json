{
  "name": "Whare iti",
  "room": {
    "width": 4, "length": 6, "wall_height": 2, "ridge_height": 3.5,
    "reflectance": {"floor": 0.2, "walls": 0.3, "roof": 0.3}
  },
  "patch_size": 1,
  "supply_watts": 2400,
  "running": {"price_per_kwh": 0.32, "hours_per_night": 9, "nights_per_year": 60},
  "sleeping": {"target": 30, "areas": [{"across": [0, 2], "along": [1, 5]}]},
  "heaters": [
    {"name": "lamp", "watts": 600, "radiant_share": 0.8},
    {"name": "strip", "watts": 1500, "radiant_share": 0.6, "length": 0.3}
  ],
  "mounts": [
    {"name": "front", "at": {"across": 1.5, "along": 2, "up": 2.5}, "heaters": ["lamp", "strip"]},
    {"name": "back", "at": {"across": 1.5, "along": 4, "up": 2.5}, "heaters": ["lamp", "strip"]},
    {"name": "side", "at": {"across": 3, "along": 3, "up": 2.2}, "aim": {"across": 1, "along": 3, "up": 0}, "heaters": ["lamp"]}
  ],
  "protected": [
    {"name": "Tukutuku", "on": "left_wall", "along": [3.8, 4.2], "up": [1.4, 1.8], "limit": 40},
    {"name": "Pou", "on": "block", "across": [1.9, 2.1], "along": [5.4, 5.6], "up": [0, 0.5], "limit": 30}
  ]
}
