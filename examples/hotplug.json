{
  "name": "Hot plug",
  "half_angle": 6,
  "faces": [{"name": "shell", "z": 1}, {"name": "pads", "z": 2}],
  "shield": {"face": "shell", "edge": [[-5, 2, 0], [5, 2, 0], [5, -2, 0], [-5, -2, 0]]},
  "order": [{"name": "ground"}, {"name": "power"}, {"name": "data"}],
  "contacts": [
    {"name": "GND1", "face": "pads", "stage": "ground", "tip": [-3.5, 0.5, -0.5]},
    {"name": "VCC", "face": "pads", "stage": "power", "tip": [-1.5, -0.5, -0.9]},
    {"name": "D+", "face": "pads", "stage": "data", "tip": [1.2, 0.5, -1.4]},
    {"name": "GND2", "face": "pads", "stage": "ground", "tip": [3.5, 0.5, -0.5]}
  ]
}
