{
  "name": "B",
  "features": ["accounts", "finder"],
  "services": ["network"],
  "declared": {
    "S": [
      {"data_type": "Location", "purpose": "Ads", "linked": true, "shared": true, "tracking": true},
      {"data_type": "Location", "purpose": "Functionality", "linked": true}
    ]
  }
}
