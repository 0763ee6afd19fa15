{
  "unit": "m",
  "wall_thickness": 0.1,
  "entrance": "Hall",
  "rooms": [
    {"name": "Hall", "x": 5.1, "y": 0, "width": 1.5, "length": 9.2},
    {"name": "Living room", "x": 0, "y": 0, "width": 5, "length": 5.2},
    {"name": "Kitchen", "x": 0, "y": 5.3, "width": 5, "length": 3.9},
    {"name": "Study", "x": 6.7, "y": 0, "width": 4.8, "length": 3},
    {"name": "Bathroom", "x": 6.7, "y": 3.1, "width": 4.8, "length": 1.8},
    {"name": "Bedroom", "x": 6.7, "y": 5, "width": 4.8, "length": 4.2}
  ],
  "doors": [
    ["Hall", "Living room"], ["Hall", "Kitchen"], ["Living room", "Kitchen"],
    ["Hall", "Study"], ["Hall", "Bathroom"], ["Hall", "Bedroom"]
  ]
}
