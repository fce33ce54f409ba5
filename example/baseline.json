{
  "n1": {"heron": 400, "otter": 400, "wren": 90},
  "n2": {"heron": 200, "otter": 800, "wren": 60},
  "n3": {"heron": 103, "otter": 400, "wren": 50},
  "s1": {"otter": 80},
  "s2": {"otter": 100, "wren": 200}
}
