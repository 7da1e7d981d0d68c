{
  "name": "App Store",
  "data_types": {
    "Email Address": ["email"],
    "Precise Location": ["position"],
    "Photos or Videos": ["camera_frames"],
    "User ID": ["account_id"],
    "Device ID": ["ad_id"],
    "Purchase History": ["orders"],
    "Product Interaction": ["taps"],
    "Advertising Data": ["interests"],
    "Crash Data": ["crashes"]
  },
  "purposes": {
    "Third-Party Advertising": ["advertising"],
    "Analytics": ["statistics"],
    "App Functionality": ["running_the_app"]
  }
}
