{
  "name": "An example wharenui",
  "room": {
    "width": 8, "length": 14, "wall_height": 2.2, "ridge_height": 5,
    "reflectance": {"floor": 0.15, "walls": 0.25, "roof": 0.3}
  },
  "supply_watts": 16000,
  "running": {"price_per_kwh": 0.32, "hours_per_night": 9, "nights_per_year": 60},
  "sleeping": {
    "target": 40,
    "areas": [
      {"across": [0.25, 2.25], "along": [1.5, 12.5]},
      {"across": [5.75, 7.75], "along": [1.5, 12.5]}
    ]
  },
  "heaters": [
    {"name": "panel 750", "watts": 750, "radiant_share": 0.6, "length": 0.6},
    {"name": "strip 1200", "watts": 1200, "radiant_share": 0.7, "length": 1},
    {"name": "strip 1800", "watts": 1800, "radiant_share": 0.7, "length": 1.4}
  ],
  "mounts": [
    {"name": "left 1", "heaters": ["panel 750", "strip 1200", "strip 1800"],
      "at": {"across": 2.2, "along": 1.8, "up": 2.9}, "aim": {"across": 1.5, "along": 1.8, "up": 0}},
    {"name": "left 2", "heaters": ["panel 750", "strip 1200", "strip 1800"],
      "at": {"across": 2.2, "along": 3.9, "up": 2.9}, "aim": {"across": 1.5, "along": 3.9, "up": 0}},
    {"name": "left 3", "heaters": ["panel 750", "strip 1200", "strip 1800"],
      "at": {"across": 2.2, "along": 6, "up": 2.9}, "aim": {"across": 1.5, "along": 6, "up": 0}},
    {"name": "left 4", "heaters": ["panel 750", "strip 1200", "strip 1800"],
      "at": {"across": 2.2, "along": 8.1, "up": 2.9}, "aim": {"across": 1.5, "along": 8.1, "up": 0}},
    {"name": "left 5", "heaters": ["panel 750", "strip 1200", "strip 1800"],
      "at": {"across": 2.2, "along": 10.2, "up": 2.9}, "aim": {"across": 1.5, "along": 10.2, "up": 0}},
    {"name": "left 6", "heaters": ["panel 750", "strip 1200", "strip 1800"],
      "at": {"across": 2.2, "along": 12.3, "up": 2.9}, "aim": {"across": 1.5, "along": 12.3, "up": 0}},
    {"name": "right 1", "heaters": ["panel 750", "strip 1200", "strip 1800"],
      "at": {"across": 5.8, "along": 1.8, "up": 2.9}, "aim": {"across": 6.5, "along": 1.8, "up": 0}},
    {"name": "right 2", "heaters": ["panel 750", "strip 1200", "strip 1800"],
      "at": {"across": 5.8, "along": 3.9, "up": 2.9}, "aim": {"across": 6.5, "along": 3.9, "up": 0}},
    {"name": "right 3", "heaters": ["panel 750", "strip 1200", "strip 1800"],
      "at": {"across": 5.8, "along": 6, "up": 2.9}, "aim": {"across": 6.5, "along": 6, "up": 0}},
    {"name": "right 4", "heaters": ["panel 750", "strip 1200", "strip 1800"],
      "at": {"across": 5.8, "along": 8.1, "up": 2.9}, "aim": {"across": 6.5, "along": 8.1, "up": 0}},
    {"name": "right 5", "heaters": ["panel 750", "strip 1200", "strip 1800"],
      "at": {"across": 5.8, "along": 10.2, "up": 2.9}, "aim": {"across": 6.5, "along": 10.2, "up": 0}},
    {"name": "right 6", "heaters": ["panel 750", "strip 1200", "strip 1800"],
      "at": {"across": 5.8, "along": 12.3, "up": 2.9}, "aim": {"across": 6.5, "along": 12.3, "up": 0}},
    {"name": "ridge 1", "heaters": ["strip 1800"], "at": {"across": 4, "along": 2.5, "up": 4.2}},
    {"name": "ridge 2", "heaters": ["strip 1800"], "at": {"across": 4, "along": 7, "up": 4.2}},
    {"name": "ridge 3", "heaters": ["strip 1800"], "at": {"across": 4, "along": 11.5, "up": 4.2}}
  ],
  "protected": [
    {"name": "Poupou and tukutuku, left", "on": "left_wall", "limit": 55},
    {"name": "Poupou and tukutuku, right", "on": "right_wall", "limit": 55},
    {"name": "Oldest tukutuku", "on": "right_wall", "along": [7.6, 8.6], "up": [0.4, 2.1], "limit": 28},
    {"name": "Epa, back wall", "on": "back_wall", "limit": 35},
    {"name": "Kōwhaiwhai on the heke", "on": "roof", "limit": 40},
    {"name": "Tāhuhu", "on": "block", "across": [3.85, 4.15], "up": [4.6, 5], "limit": 30},
    {"name": "Poutokomanawa", "on": "block", "across": [3.8, 4.2], "along": [4.6, 5], "limit": 30}
  ],
  "layouts": [
    {"name": "Four big strips", "heaters": {
      "left 2": "strip 1800", "left 4": "strip 1800", "right 2": "strip 1800", "right 4": "strip 1800"
    }}
  ]
}
