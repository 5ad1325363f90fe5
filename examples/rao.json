{
  "member": "Dr. Asha Rao",
  "born": "1970-06-15",
  "jobs": [
    { "id": "hospital", "from": "2012-07-01", "through": "2018-06-30" },
    { "id": "clinic", "from": "2018-07-01" },
    { "id": "urgent-care", "from": "2017-01-01", "through": "2019-12-31" }
  ],
  "leave": [{ "from": "2024-03-01", "through": "2024-08-31" }],
  "policies": [
    {
      "id": "H-12", "issuer": "other", "only_jobs": ["hospital"],
      "from": "2012-07-01", "through": "2018-06-30", "earliest_covered": "2012-07-01",
      "tails": [{ "bought": "2018-07-10", "reporting": "unlimited" }]
    },
    {
      "id": "M-18", "issuer": "mutual",
      "from": "2018-07-01", "through": "2022-06-30", "earliest_covered": "2018-07-01",
      "tails": [{ "bought": "2022-07-05", "reporting": { "through": "2025-06-30" } }]
    },
    {
      "id": "M-23", "issuer": "mutual",
      "from": "2023-01-01", "through": "2027-12-31", "earliest_covered": "2021-01-01"
    }
  ],
  "incidents": [
    {
      "id": "late-referral", "job": "clinic", "occurred": "2019-11-04",
      "notices": [{ "policy": "M-18", "received": "2020-02-17" }]
    },
    {
      "id": "missed-fracture", "job": "urgent-care", "occurred": "2019-05-20",
      "notices": [{ "policy": "M-18", "received": "2025-09-01" }]
    }
  ]
}
