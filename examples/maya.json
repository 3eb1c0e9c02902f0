{
  "need": 18000,
  "costs": [
    { "category": "tuition", "amount": 12000 },
    { "category": "housing", "amount": 8000 },
    { "category": "books", "amount": 900 }
  ],
  "awards": [
    { "name": "Merit", "amount": 10000, "pays_for": ["tuition"] },
    { "name": "Campus Grant", "amount": 7000, "reducible": true, "minimum": 500 }
  ],
  "added": [
    { "name": "Rotary", "amount": 2500, "pays_for": ["tuition", "books"] },
    { "name": "Athletic", "amount": 6000, "excludes": ["Merit"], "mandatory": true }
  ]
}
