{
  "name": "Whare moe",
  "room": {
    "width": 5, "length": 7, "wall_height": 2, "ridge_height": 3.8,
    "reflectance": {"floor": 0.2, "walls": 0.3, "roof": 0.3}
  },
  "patch_size": 1,
  "supply_watts": 4000,
  "running": {"price_per_kwh": 0.2875, "hours_per_night": 9.5, "nights_per_year": 60},
  "sleeping": {
    "target": 40,
    "areas": [
      {"name": "left", "across": [0, 2], "along": [1, 6]},
      {"name": "right", "across": [3, 5], "along": [1, 6]},
      {"name": "back corner", "across": [0, 2], "along": [4, 6]}
    ]
  },
  "nights": [
    {"name": "Tangihanga", "count": 7, "areas": ["left", "right"]},
    {"name": "Wānanga", "count": 31, "areas": ["left", "back corner"]},
    {"name": "Mild hui", "count": 9, "areas": ["right", "left"], "target": 22},
    {"name": "Whānau", "count": 13, "areas": ["back corner"], "keep_percent": 80}
  ],
  "heaters": [
    {"name": "lamp", "watts": 600, "radiant_share": 0.8},
    {"name": "strip", "watts": 1100, "radiant_share": 0.75, "length": 0.6}
  ],
  "mounts": [
    {"name": "left front", "at": {"across": 1.1, "along": 2, "up": 2.3}, "heaters": ["lamp", "strip"]},
    {"name": "left back", "at": {"across": 1.2, "along": 4.9, "up": 2.3}, "heaters": ["lamp", "strip"]},
    {"name": "right front", "at": {"across": 3.9, "along": 2.2, "up": 2.3}, "heaters": ["lamp", "strip"]},
    {"name": "right back", "at": {"across": 3.8, "along": 5, "up": 2.3}, "heaters": ["lamp", "strip"]},
    {"name": "middle", "at": {"across": 2.4, "along": 3.6, "up": 2.3}, "heaters": ["lamp", "strip"]}
  ],
  "protected": [
    {"name": "Tukutuku", "on": "right_wall", "along": [4.5, 5.5], "up": [0.8, 1.6], "limit": 60}
  ]
}
