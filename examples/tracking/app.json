{
  "data": {"account_id": "identifier", "position": "plain"},
  "modules": {
    "login": {
      "runs": "phone",
      "collects": ["account_id"],
      "sends": [{"data": ["account_id"], "to": "backend"}]
    },
    "gps": {
      "runs": "phone",
      "collects": ["position"],
      "sends": [{"data": ["position"], "to": "backend"}]
    },
    "backend": {
      "runs": "outside",
      "always_on": true,
      "third_party": false,
      "purposes": ["run", "ads"],
      "combines": [{"data": ["account_id", "position"]}],
      "sends": [{"data": ["position"], "to": "network"}]
    },
    "network": {"runs": "outside", "third_party": true, "purposes": ["ads"]}
  },
  "features": {"accounts": ["login"], "finder": ["gps"]}
}
