{
  "name": "Apteka Pod Lipą",
  "features": ["accounts", "shop", "delivery", "coupons"],
  "services": ["metrics"],
  "declared": {
    "App Store": [
      {"data_type": "Email Address", "purpose": "App Functionality", "linked": true},
      {"data_type": "User ID", "purpose": "App Functionality", "linked": true},
      {"data_type": "Photos or Videos", "purpose": "App Functionality", "linked": false},
      {"data_type": "Purchase History", "purpose": "App Functionality", "linked": true},
      {"data_type": "Product Interaction", "purpose": "Analytics", "linked": false},
      {"data_type": "Crash Data", "purpose": "App Functionality", "linked": false}
    ]
  }
}
