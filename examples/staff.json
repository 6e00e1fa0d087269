{
  "stance": [{"x": -12, "y": 0, "w": 24, "h": 85}],
  "moves": [
    {"name": "thrust", "frames": [
      {"repeat": 9},
      {"repeat": 3, "forward": 5, "stun": 12, "push": 25,
       "hit": [{"x": 50, "y": 48, "w": 80, "h": 6}]},
      {"repeat": 18}
    ]},
    {"name": "butt-strike", "frames": [
      {"repeat": 4},
      {"repeat": 2, "stun": 10, "push": 14, "hit": [{"x": 0, "y": 40, "w": 42, "h": 20}]},
      {"repeat": 10}
    ]}
  ]
}
