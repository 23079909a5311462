{
  "items": [
    {"id": "alt", "name": "Alt Handel GmbH", "country": "DE", "activity": "distribution", "largest_holding": 10,
     "accounts": [{"year": 2026, "revenue": 2000000, "costs": 1960000}]},
    {"id": "berg", "name": "Berg Vertrieb AG", "country": "DE", "activity": "distribution", "largest_holding": 20,
     "accounts": [{"year": 2026, "revenue": 2000000, "costs": 1950000}]},
    {"id": "costa", "name": "Costa Distribuzione SpA", "country": "IT", "activity": "distribution", "largest_holding": 5,
     "accounts": [{"year": 2026, "revenue": 2000000, "costs": 1940000}]},
    {"id": "dijk", "name": "Van Dijk Groothandel BV", "country": "NL", "activity": "distribution", "largest_holding": 25,
     "accounts": [{"year": 2026, "revenue": 2000000, "costs": 1920000}]},
    {"id": "ehn", "name": "Ehn Grossist AB", "country": "SE", "activity": "distribution", "largest_holding": 15,
     "accounts": [{"year": 2026, "revenue": 2000000, "costs": 1880000}]},
    {"id": "faber", "name": "Faber Werke GmbH", "country": "DE", "activity": "manufacturing", "largest_holding": 10,
     "accounts": [{"year": 2026, "revenue": 2000000, "costs": 1820000}]},
    {"id": "gallo", "name": "Gallo Filiale SARL", "country": "FR", "activity": "distribution", "largest_holding": 80,
     "accounts": [{"year": 2026, "revenue": 2000000, "costs": 1980000}]},
    {"id": "horn", "name": "Horn Import KG", "country": "AT", "activity": "distribution", "largest_holding": 10,
     "accounts": [{"year": 2026, "revenue": 2000000, "costs": 2080000}]}
  ]
}
