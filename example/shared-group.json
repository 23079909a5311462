{
  "name": "Acme Wholesale",
  "year": 2026,
  "allocation": "pro_rata",
  "max_change": 20,
  "companies": [
    {"id": "mill", "country": "CH", "revenue": 50000000, "costs": 40000000, "principal": true},
    {"id": "works", "country": "CH", "revenue": 50000000, "costs": 40000000, "principal": true},
    {"id": "depot", "country": "DE", "revenue": 20000000, "costs": 21000000, "rule_set": "distributors"}
  ],
  "sales": [
    {"seller": "mill", "buyer": "depot", "amount": 8000000, "max_change": 5},
    {"seller": "works", "buyer": "depot", "amount": 7900000}
  ]
}
