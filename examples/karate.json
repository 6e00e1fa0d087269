{
  "stance": [{"x": -15, "y": 0, "w": 30, "h": 90}],
  "moves": [
    {"name": "jab", "frames": [
      {"repeat": 3},
      {"repeat": 2, "stun": 8, "push": 10,
       "hit": [{"x": 0, "y": 66, "w": 55, "h": 10}],
       "hurt": [{"x": -15, "y": 0, "w": 30, "h": 90}, {"x": 15, "y": 64, "w": 34, "h": 14}]},
      {"repeat": 6}
    ]},
    {"name": "lunge", "frames": [
      {"repeat": 4},
      {"repeat": 4, "forward": 8},
      {"repeat": 3, "forward": 8, "stun": 10, "push": 20,
       "hit": [{"x": -30, "y": 50, "w": 80, "h": 12}],
       "hurt": [{"x": -15, "y": 0, "w": 30, "h": 90}, {"x": 15, "y": 48, "w": 30, "h": 16}]},
      {"repeat": 14}
    ]},
    {"name": "sweep", "frames": [
      {"repeat": 2},
      {"repeat": 5, "hurt": [{"x": -15, "y": 0, "w": 40, "h": 55}]},
      {"repeat": 3, "stun": 9, "push": 15,
       "hit": [{"x": 10, "y": 0, "w": 70, "h": 14}],
       "hurt": [{"x": -15, "y": 0, "w": 40, "h": 55}, {"x": 25, "y": 0, "w": 50, "h": 18}]},
      {"repeat": 16, "hurt": [{"x": -15, "y": 0, "w": 40, "h": 55}]}
    ]},
    {"name": "axe-kick", "frames": [
      {"repeat": 8},
      {"repeat": 2, "stun": 8, "push": 30, "hit": [{"x": 5, "y": 40, "w": 20, "h": 60}]},
      {"repeat": 3},
      {"repeat": 2, "forward": 4, "stun": 14, "push": 15,
       "hit": [{"x": 58, "y": 20, "w": 24, "h": 60}],
       "hurt": [{"x": -15, "y": 0, "w": 30, "h": 90}, {"x": 15, "y": 40, "w": 60, "h": 20}]},
      {"repeat": 15}
    ]},
    {"name": "uppercut", "frames": [
      {"repeat": 3, "invulnerable": true},
      {"repeat": 2, "invulnerable": true, "stun": 12, "push": 10,
       "hit": [{"x": 0, "y": 30, "w": 40, "h": 70}]},
      {"repeat": 6, "up": 12, "stun": 8, "push": 6,
       "hit": [{"x": 0, "y": 50, "w": 30, "h": 60}]},
      {"repeat": 12, "up": -6},
      {"repeat": 12}
    ]},
    {"name": "backstep", "frames": [
      {"repeat": 5, "forward": -6, "invulnerable": true},
      {"repeat": 9, "forward": -2}
    ]}
  ]
}
