{
  "name": "Acme Group",
  "year": 2026,
  "companies": [
    {"id": "factory", "country": "CH", "revenue": 700000, "costs": 500000, "principal": true},
    {"id": "hub", "country": "DE", "revenue": 800000, "costs": 776000, "rule_set": "distributors"},
    {"id": "shop", "country": "DE", "revenue": 1000000, "costs": 990000, "rule_set": "distributors"}
  ],
  "sales": [
    {"seller": "factory", "buyer": "hub", "amount": 700000},
    {"seller": "hub", "buyer": "shop", "amount": 800000}
  ]
}
