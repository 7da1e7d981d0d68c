{
  "name": "Piekarnia Żuraw",
  "features": ["store_finder", "coupons"],
  "services": ["maps"],
  "declared": {
    "App Store": [
      {"data_type": "Precise Location", "purpose": "App Functionality", "linked": false},
      {"data_type": "Crash Data", "purpose": "App Functionality", "linked": false}
    ]
  }
}
