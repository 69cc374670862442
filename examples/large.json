{
  "name": "A large wharenui",
  "room": {"width": 10, "length": 20, "wall_height": 2.4, "ridge_height": 5.8, "reflectance": {"floor": 0.15, "walls": 0.25, "roof": 0.3}},
  "patch_size": 0.15,
  "supply_watts": 22000,
  "running": {"price_per_kwh": 0.32, "hours_per_night": 9, "nights_per_year": 60},
  "sleeping": {"target": 40, "areas": [{"across": [0.25, 2.25], "along": [1.5, 18.5]}, {"across": [7.75, 9.75], "along": [1.5, 18.5]}]},
  "heaters": [
    {"name": "panel 750", "watts": 750, "radiant_share": 0.6, "length": 0.6},
    {"name": "strip 1200", "watts": 1200, "radiant_share": 0.7, "length": 1},
    {"name": "strip 1800", "watts": 1800, "radiant_share": 0.7, "length": 1.4}
  ],
  "mounts": [
    {"name": "left 1", "heaters": ["panel 750", "strip 1200", "strip 1800"], "at": {"across": 2.6, "along": 1.72, "up": 3.1}, "aim": {"across": 1.6, "along": 1.72, "up": 0}},
    {"name": "left 2", "heaters": ["panel 750", "strip 1200", "strip 1800"], "at": {"across": 2.6, "along": 3.73, "up": 3.1}, "aim": {"across": 1.6, "along": 3.73, "up": 0}},
    {"name": "left 3", "heaters": ["panel 750", "strip 1200", "strip 1800"], "at": {"across": 2.6, "along": 5.87, "up": 3.1}, "aim": {"across": 1.6, "along": 5.87, "up": 0}},
    {"name": "left 4", "heaters": ["panel 750", "strip 1200", "strip 1800"], "at": {"across": 2.6, "along": 7.85, "up": 3.1}, "aim": {"across": 1.6, "along": 7.85, "up": 0}},
    {"name": "left 5", "heaters": ["panel 750", "strip 1200", "strip 1800"], "at": {"across": 2.6, "along": 9.87, "up": 3.1}, "aim": {"across": 1.6, "along": 9.87, "up": 0}},
    {"name": "left 6", "heaters": ["panel 750", "strip 1200", "strip 1800"], "at": {"across": 2.6, "along": 12.02, "up": 3.1}, "aim": {"across": 1.6, "along": 12.02, "up": 0}},
    {"name": "left 7", "heaters": ["panel 750", "strip 1200", "strip 1800"], "at": {"across": 2.6, "along": 14.23, "up": 3.1}, "aim": {"across": 1.6, "along": 14.23, "up": 0}},
    {"name": "left 8", "heaters": ["panel 750", "strip 1200", "strip 1800"], "at": {"across": 2.6, "along": 16.24, "up": 3.1}, "aim": {"across": 1.6, "along": 16.24, "up": 0}},
    {"name": "left 9", "heaters": ["panel 750", "strip 1200", "strip 1800"], "at": {"across": 2.6, "along": 18.28, "up": 3.1}, "aim": {"across": 1.6, "along": 18.28, "up": 0}},
    {"name": "right 1", "heaters": ["panel 750", "strip 1200", "strip 1800"], "at": {"across": 7.4, "along": 1.72, "up": 3.1}, "aim": {"across": 8.4, "along": 1.72, "up": 0}},
    {"name": "right 2", "heaters": ["panel 750", "strip 1200", "strip 1800"], "at": {"across": 7.4, "along": 3.86, "up": 3.1}, "aim": {"across": 8.4, "along": 3.86, "up": 0}},
    {"name": "right 3", "heaters": ["panel 750", "strip 1200", "strip 1800"], "at": {"across": 7.4, "along": 5.83, "up": 3.1}, "aim": {"across": 8.4, "along": 5.83, "up": 0}},
    {"name": "right 4", "heaters": ["panel 750", "strip 1200", "strip 1800"], "at": {"across": 7.4, "along": 7.85, "up": 3.1}, "aim": {"across": 8.4, "along": 7.85, "up": 0}},
    {"name": "right 5", "heaters": ["panel 750", "strip 1200", "strip 1800"], "at": {"across": 7.4, "along": 9.88, "up": 3.1}, "aim": {"across": 8.4, "along": 9.88, "up": 0}},
    {"name": "right 6", "heaters": ["panel 750", "strip 1200", "strip 1800"], "at": {"across": 7.4, "along": 11.96, "up": 3.1}, "aim": {"across": 8.4, "along": 11.96, "up": 0}},
    {"name": "right 7", "heaters": ["panel 750", "strip 1200", "strip 1800"], "at": {"across": 7.4, "along": 14.23, "up": 3.1}, "aim": {"across": 8.4, "along": 14.23, "up": 0}},
    {"name": "right 8", "heaters": ["panel 750", "strip 1200", "strip 1800"], "at": {"across": 7.4, "along": 16.25, "up": 3.1}, "aim": {"across": 8.4, "along": 16.25, "up": 0}},
    {"name": "right 9", "heaters": ["panel 750", "strip 1200", "strip 1800"], "at": {"across": 7.4, "along": 18.29, "up": 3.1}, "aim": {"across": 8.4, "along": 18.29, "up": 0}},
    {"name": "ridge 1", "heaters": ["strip 1800"], "at": {"across": 5, "along": 2.5, "up": 4.8}},
    {"name": "ridge 2", "heaters": ["strip 1800"], "at": {"across": 5, "along": 7.5, "up": 4.8}},
    {"name": "ridge 3", "heaters": ["strip 1800"], "at": {"across": 5, "along": 12.5, "up": 4.8}},
    {"name": "ridge 4", "heaters": ["strip 1800"], "at": {"across": 5, "along": 17.5, "up": 4.8}}
  ],
  "protected": [
    {"name": "Poupou, left 1", "on": "left_wall", "along": [0.5, 1.0], "limit": 60},
    {"name": "Tukutuku, left 1", "on": "left_wall", "along": [1.05, 2.05], "up": [0.4, 2.2], "limit": 42},
    {"name": "Poupou, left 2", "on": "left_wall", "along": [2.1, 2.6], "limit": 53},
    {"name": "Tukutuku, left 2", "on": "left_wall", "along": [2.65, 3.65], "up": [0.4, 2.2], "limit": 49},
    {"name": "Poupou, left 3", "on": "left_wall", "along": [3.7, 4.2], "limit": 59},
    {"name": "Tukutuku, left 3", "on": "left_wall", "along": [4.25, 5.25], "up": [0.4, 2.2], "limit": 53},
    {"name": "Poupou, left 4", "on": "left_wall", "along": [5.3, 5.8], "limit": 61},
    {"name": "Tukutuku, left 4", "on": "left_wall", "along": [5.85, 6.85], "up": [0.4, 2.2], "limit": 40},
    {"name": "Poupou, left 5", "on": "left_wall", "along": [6.9, 7.4], "limit": 57},
    {"name": "Tukutuku, left 5", "on": "left_wall", "along": [7.45, 8.45], "up": [0.4, 2.2], "limit": 50},
    {"name": "Poupou, left 6", "on": "left_wall", "along": [8.5, 9.0], "limit": 56},
    {"name": "Tukutuku, left 6", "on": "left_wall", "along": [9.05, 10.05], "up": [0.4, 2.2], "limit": 42},
    {"name": "Poupou, left 7", "on": "left_wall", "along": [10.1, 10.6], "limit": 55},
    {"name": "Tukutuku, left 7", "on": "left_wall", "along": [10.65, 11.65], "up": [0.4, 2.2], "limit": 41},
    {"name": "Poupou, left 8", "on": "left_wall", "along": [11.7, 12.2], "limit": 62},
    {"name": "Tukutuku, left 8", "on": "left_wall", "along": [12.25, 13.25], "up": [0.4, 2.2], "limit": 53},
    {"name": "Poupou, left 9", "on": "left_wall", "along": [13.3, 13.8], "limit": 56},
    {"name": "Tukutuku, left 9", "on": "left_wall", "along": [13.85, 14.85], "up": [0.4, 2.2], "limit": 44},
    {"name": "Poupou, left 10", "on": "left_wall", "along": [14.9, 15.4], "limit": 62},
    {"name": "Tukutuku, left 10", "on": "left_wall", "along": [15.45, 16.45], "up": [0.4, 2.2], "limit": 48},
    {"name": "Poupou, left 11", "on": "left_wall", "along": [16.5, 17.0], "limit": 61},
    {"name": "Tukutuku, left 11", "on": "left_wall", "along": [17.05, 18.05], "up": [0.4, 2.2], "limit": 53},
    {"name": "Poupou, left 12", "on": "left_wall", "along": [18.1, 18.6], "limit": 56},
    {"name": "Poupou, right 1", "on": "right_wall", "along": [0.5, 1.0], "limit": 54},
    {"name": "Tukutuku, right 1", "on": "right_wall", "along": [1.05, 2.05], "up": [0.4, 2.2], "limit": 49},
    {"name": "Poupou, right 2", "on": "right_wall", "along": [2.1, 2.6], "limit": 55},
    {"name": "Tukutuku, right 2", "on": "right_wall", "along": [2.65, 3.65], "up": [0.4, 2.2], "limit": 42},
    {"name": "Poupou, right 3", "on": "right_wall", "along": [3.7, 4.2], "limit": 53},
    {"name": "Tukutuku, right 3", "on": "right_wall", "along": [4.25, 5.25], "up": [0.4, 2.2], "limit": 52},
    {"name": "Poupou, right 4", "on": "right_wall", "along": [5.3, 5.8], "limit": 49},
    {"name": "Tukutuku, right 4", "on": "right_wall", "along": [5.85, 6.85], "up": [0.4, 2.2], "limit": 40},
    {"name": "Poupou, right 5", "on": "right_wall", "along": [6.9, 7.4], "limit": 58},
    {"name": "Tukutuku, right 5", "on": "right_wall", "along": [7.45, 8.45], "up": [0.4, 2.2], "limit": 44},
    {"name": "Poupou, right 6", "on": "right_wall", "along": [8.5, 9.0], "limit": 56},
    {"name": "Tukutuku, right 6", "on": "right_wall", "along": [9.05, 10.05], "up": [0.4, 2.2], "limit": 47},
    {"name": "Poupou, right 7", "on": "right_wall", "along": [10.1, 10.6], "limit": 53},
    {"name": "Tukutuku, right 7", "on": "right_wall", "along": [10.65, 11.65], "up": [0.4, 2.2], "limit": 55},
    {"name": "Poupou, right 8", "on": "right_wall", "along": [11.7, 12.2], "limit": 51},
    {"name": "Tukutuku, right 8", "on": "right_wall", "along": [12.25, 13.25], "up": [0.4, 2.2], "limit": 46},
    {"name": "Poupou, right 9", "on": "right_wall", "along": [13.3, 13.8], "limit": 51},
    {"name": "Tukutuku, right 9", "on": "right_wall", "along": [13.85, 14.85], "up": [0.4, 2.2], "limit": 49},
    {"name": "Poupou, right 10", "on": "right_wall", "along": [14.9, 15.4], "limit": 52},
    {"name": "Tukutuku, right 10", "on": "right_wall", "along": [15.45, 16.45], "up": [0.4, 2.2], "limit": 45},
    {"name": "Poupou, right 11", "on": "right_wall", "along": [16.5, 17.0], "limit": 59},
    {"name": "Tukutuku, right 11", "on": "right_wall", "along": [17.05, 18.05], "up": [0.4, 2.2], "limit": 44},
    {"name": "Poupou, right 12", "on": "right_wall", "along": [18.1, 18.6], "limit": 57},
    {"name": "Heke 1", "on": "roof", "along": [0.6, 0.9], "limit": 50},
    {"name": "Heke 2", "on": "roof", "along": [2.2, 2.5], "limit": 36},
    {"name": "Heke 3", "on": "roof", "along": [3.8, 4.1], "limit": 36},
    {"name": "Heke 4", "on": "roof", "along": [5.4, 5.7], "limit": 38},
    {"name": "Heke 5", "on": "roof", "along": [7.0, 7.3], "limit": 48},
    {"name": "Heke 6", "on": "roof", "along": [8.6, 8.9], "limit": 45},
    {"name": "Heke 7", "on": "roof", "along": [10.2, 10.5], "limit": 39},
    {"name": "Heke 8", "on": "roof", "along": [11.8, 12.1], "limit": 40},
    {"name": "Heke 9", "on": "roof", "along": [13.4, 13.7], "limit": 38},
    {"name": "Heke 10", "on": "roof", "along": [15.0, 15.3], "limit": 42},
    {"name": "Heke 11", "on": "roof", "along": [16.6, 16.9], "limit": 35},
    {"name": "Heke 12", "on": "roof", "along": [18.2, 18.5], "limit": 47},
    {"name": "Epa, front 1", "on": "front_wall", "across": [0.5, 3], "limit": 45},
    {"name": "Epa, front 2", "on": "front_wall", "across": [3.2, 6.8], "limit": 45},
    {"name": "Epa, front 3", "on": "front_wall", "across": [7, 9.5], "limit": 43},
    {"name": "Epa, back 1", "on": "back_wall", "across": [0.5, 3], "limit": 46},
    {"name": "Epa, back 2", "on": "back_wall", "across": [3.2, 6.8], "limit": 35},
    {"name": "Epa, back 3", "on": "back_wall", "across": [7, 9.5], "limit": 38},
    {"name": "Tāhuhu", "on": "block", "across": [4.85, 5.15], "up": [5.35, 5.8], "limit": 40},
    {"name": "Pou 1", "on": "block", "across": [4.8, 5.2], "along": [0.1, 0.5], "limit": 48},
    {"name": "Pou 2", "on": "block", "across": [4.8, 5.2], "along": [4.8, 5.2], "limit": 42},
    {"name": "Pou 3", "on": "block", "across": [4.8, 5.2], "along": [9.8, 10.2], "limit": 51},
    {"name": "Pou 4", "on": "block", "across": [4.8, 5.2], "along": [14.8, 15.2], "limit": 45},
    {"name": "Pou 5", "on": "block", "across": [4.8, 5.2], "along": [19.5, 19.9], "limit": 49}
  ]
}
