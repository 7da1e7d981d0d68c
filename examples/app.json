{
  "data": {
    "account_id": "identifier",
    "email": "identifier",
    "ad_id": "identifier",
    "position": "plain",
    "orders": "plain",
    "taps": "plain",
    "crashes": "plain",
    "camera_frames": "plain",
    "interests": "plain"
  },
  "modules": {
    "shell": {
      "runs": "phone",
      "always_on": true,
      "collects": ["taps", "crashes"],
      "sends": [
        {"data": ["crashes"], "to": "crash_desk"},
        {"data": ["taps"], "to": "events"}
      ]
    },
    "events": {
      "runs": "phone",
      "always_on": true,
      "combines": [{"data": ["account_id", "taps", "orders"]}],
      "sends": [
        {"data": ["taps"], "to": "metrics"},
        {"data": ["orders"], "to": "metrics", "unlinked_by": "daily totals"}
      ]
    },
    "login": {
      "runs": "phone",
      "collects": ["account_id", "email"],
      "sends": [
        {"data": ["account_id", "email"], "to": "backend"},
        {"data": ["account_id"], "to": "events"}
      ]
    },
    "basket": {
      "runs": "phone",
      "collects": ["orders"],
      "sends": [
        {"data": ["orders"], "to": "backend"},
        {"data": ["orders"], "to": "events"},
        {"data": ["orders"], "to": "banners"}
      ]
    },
    "gps": {
      "runs": "phone",
      "collects": ["position"],
      "sends": [
        {"data": ["position"], "to": "maps"},
        {"data": ["position"], "to": "banners"}
      ]
    },
    "scanner": {"runs": "phone", "collects": ["camera_frames"]},
    "banners": {
      "runs": "phone",
      "collects": ["ad_id"],
      "combines": [{"data": ["orders", "position"], "makes": "interests"}],
      "sends": [{"data": ["ad_id", "interests"], "to": "ad_network"}]
    },
    "backend": {
      "runs": "outside",
      "always_on": true,
      "purposes": ["running_the_app"],
      "combines": [{"data": ["account_id", "orders"]}]
    },
    "crash_desk": {"runs": "outside", "always_on": true, "purposes": ["running_the_app"]},
    "maps": {"runs": "outside", "purposes": ["running_the_app"]},
    "metrics": {"runs": "outside", "purposes": ["statistics"]},
    "ad_network": {"runs": "outside", "purposes": ["advertising"]}
  },
  "features": {
    "accounts": ["login"],
    "shop": ["basket"],
    "store_finder": ["gps"],
    "delivery": ["basket", "gps"],
    "coupons": ["scanner"],
    "ads": ["banners"]
  }
}
