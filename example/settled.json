{
  "policy": {
    "term": {"start": "2026-01-01", "end": "2027-01-01"},
    "drivers": [{"id": "ann", "class": "standard"}, {"id": "bob", "class": "young"}],
    "vehicles": [
      {"id": "car", "class": "sedan", "driver": "ann"},
      {"id": "van", "class": "cargo", "driver": "ann"}
    ],
    "coverages": [{"id": "liability", "limit": "100/300"}]
  },
  "endorsements": [
    {"id": "E1", "effective": "2026-04-01", "changes": [{"set_limit": {"id": "liability", "limit": "250/500"}}]},
    {"id": "E2", "effective": "2026-05-10", "changes": [{"assign_driver": {"vehicle": "van", "driver": "bob"}}]},
    {"id": "E3", "effective": "2026-03-15", "changes": [{"remove_vehicle": "van"}]},
    {"id": "S1", "withdraws": "E2", "note": "van was sold"}
  ]
}
