{
  "start": "2027-03-01",
  "calendars": [{"name": "site", "week": ["mon", "tue", "wed", "thu", "fri"]}],
  "tasks": [
    {"id": "A", "name": "Walls", "days": 6, "cost": 600},
    {"id": "B", "name": "Wiring", "days": 4, "cost": 400,
     "links": [{"from": "A", "kind": "FS", "lag": -2}]},
    {"id": "C", "name": "Paint", "days": 2, "cost": 100,
     "links": [{"from": "B", "kind": "FS", "lag": 1}]}
  ]
}
