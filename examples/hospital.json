{
  "start": "2027-03-01",
  "calendars": [
    {"name": "site", "week": ["mon", "tue", "wed", "thu", "fri"], "holidays": ["2027-03-26", "2027-03-29", "2027-05-31"]},
    {"name": "structural", "week": ["mon", "tue", "wed", "thu", "fri", "sat"], "holidays": ["2027-03-26"]},
    {"name": "shutdowns", "week": ["sat", "sun"]}
  ],
  "tasks": [
    {"id": "DIG", "name": "Excavate", "days": 8, "cost": 96000},
    {"id": "FND", "name": "Pour foundations", "days": 10, "cost": 240000, "calendar": "structural",
     "links": [{"from": "DIG", "kind": "SS", "lag": 4}, {"from": "DIG", "kind": "FF", "lag": 2}]},
    {"id": "STL", "name": "Erect steel", "days": 15, "cost": 510000, "calendar": "structural", "not_before": "2027-03-22",
     "links": [{"from": "FND", "lag": 7, "lag_calendar": "every day"}]},
    {"id": "ENV", "name": "Roof and walls", "days": 14, "cost": 385000.50,
     "links": [{"from": "STL", "lag": -3}]},
    {"id": "MEP", "name": "Ducts and wiring", "days": 18, "cost": 620000,
     "links": [{"from": "ENV", "kind": "SS", "lag": 5}]},
    {"id": "GAS", "name": "Medical gas pipes", "days": 10, "cost": 145000,
     "links": [{"from": "MEP", "kind": "SS"}, {"from": "MEP", "kind": "FF"}]},
    {"id": "TIE", "name": "Tie in to the main building", "days": 2, "cost": 38000, "calendar": "shutdowns",
     "links": [{"from": "GAS"}]},
    {"id": "TRN", "name": "Train ward staff", "days": 6, "cost": 12000,
     "links": [{"from": "TIE", "kind": "FF"}]},
    {"id": "OPN", "name": "Ward opens", "days": 0,
     "links": [{"from": "TIE"}, {"from": "TRN"}, {"from": "ENV"}]}
  ]
}
