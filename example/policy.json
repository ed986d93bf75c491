{
  "name": "Riverside Library Annual Fund",
  "starts": "2026-01-01",
  "ends": "2026-12-31",
  "lapsed_since": "2023-01-01",
  "goal": 25000,
  "toward_goal": {"pledges": "promised", "matches": "received"},
  "recognition": {"pledges": "promised", "matches": "received"},
  "tiers": [
    {"name": "Benefactors", "minimum": 5000},
    {"name": "Patrons", "minimum": 1000},
    {"name": "Friends", "minimum": 50}
  ]
}
