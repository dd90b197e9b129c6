{
  "exchanges": [
    {
      "id": "X-101", "customer": "Aero", "accepted_models": ["FP-20", "FP-20A"],
      "opened": "2026-11-02", "due": "2026-12-02", "cutoff": "2027-01-31",
      "exchange_price": 10000, "outright_price": 40000, "deposit": 15000,
      "late_fee_per_day": 100, "damage_charge": 2500, "hours_per_cycle": 2,
      "paperwork": { "trace": "reject", "removal tag": { "charge": 300 } },
      "components": {
        "rotor": { "price": 12000, "life": { "hours": 3000, "cycles": 2000, "value": 9000 } },
        "cover": { "price": 450 }
      }
    },
    {
      "id": "X-102", "customer": "Borealis", "accepted_models": ["SG-7"],
      "opened": "2026-10-01", "due": "2026-10-31", "cutoff": "2026-12-30",
      "exchange_price": 4000, "outright_price": 18000, "deposit": 6000,
      "late_fee_per_day": 50, "damage_charge": 1200, "hours_per_cycle": 1.25
    },
    {
      "id": "X-103", "customer": "Borealis", "accepted_models": ["SG-7"],
      "opened": "2026-12-20", "due": "2027-01-19", "cutoff": "2027-03-20",
      "exchange_price": 4000, "outright_price": 18000, "deposit": 6000,
      "late_fee_per_day": 50, "damage_charge": 1200, "hours_per_cycle": 1.25
    }
  ],
  "cores": [
    {
      "id": "C-1", "customer": "Aero", "received": "2026-12-07",
      "inspection": {
        "model": "FP-20A", "condition": "repairable", "paperwork": ["trace", "removal tag"],
        "components": {
          "rotor": { "hours": 3400, "cycles": 1000, "is_documented": true },
          "cover": {}
        }
      }
    },
    {
      "id": "C-2", "customer": "Borealis", "received": "2026-10-28", "exchange": "X-102",
      "inspection": { "model": "SG-5", "condition": "repairable", "paperwork": [], "components": {} }
    },
    {
      "id": "C-3", "customer": "Borealis", "received": "2027-01-06",
      "inspection": { "model": "SG-7", "condition": "beyond_repair", "paperwork": [], "components": {} }
    }
  ]
}
