{
  "time_zone": "Europe/London",
  "rooms": [
    {"name": "Main Hall", "target_celsius": 18, "degrees_per_hour": 10, "cooling_degrees_per_hour": 2},
    {"name": "Annex", "target_celsius": 20, "degrees_per_hour": 17}
  ]
}
