{
  "network": {"loss_percent": 10, "repeat_percent": 5, "max_delay_ms": 300},
  "faults": [
    {"at": 1500, "kind": "power_cut", "target": "hall-row-1", "lasts": 900},
    {"at": 2000, "kind": "desk_unplugged", "target": "A25", "lasts": 120},
    {"at": 2700, "kind": "power_cut", "target": "lab-row-1", "lasts": 90}
  ]
}
