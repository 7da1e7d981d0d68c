{
  "name": "S",
  "data_types": {"Location": ["position"]},
  "exempt_data": ["account_id"],
  "purposes": {"Ads": ["ads"], "Functionality": ["run"]},
  "asks_sharing": true,
  "tracking_purposes": ["Ads"]
}
