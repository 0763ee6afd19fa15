{
  "unit": "m",
  "entrance": "R1",
  "rooms": [
    {"name": "R1", "length": 9.21, "width": 1.49},
    {"name": "R2", "length": 5.8, "width": 5},
    {"name": "R3", "length": 3.32, "width": 4.98},
    {"name": "R4", "length": 3.6, "width": 2.8},
    {"name": "R5", "length": 4.2, "width": 2.5},
    {"name": "R6", "length": 2.2, "width": 4.19},
    {"name": "R7", "length": 4.8, "width": 1.82},
    {"name": "R8", "length": 3, "width": 4.77}
  ],
  "doors": [
    ["R1", "R2"], ["R2", "R3"], ["R3", "R4"], ["R3", "R1"],
    ["R1", "R5"], ["R5", "R6"], ["R1", "R7"], ["R1", "R8"]
  ]
}
