// The files in examples/, and a smaller app and store, for tests to share.
import json
import ./app { App }
import ./brand { Brand }
import ./definitions { Store }

pub const app_json: Str = embed "../examples/app.json"
pub const store_json: Str = embed "../examples/store.json"
pub const bakery_json: Str = embed "../examples/brands/bakery.json"
pub const pharmacy_json: Str = embed "../examples/brands/pharmacy.json"

// The backend joins a position to an account, and sends it on to another company's ad network.
pub const tracking_app_json: Str = embed "../examples/tracking/app.json"
pub const tracking_store_json: Str = embed "../examples/tracking/store.json"
pub const tracking_brand_json: Str = embed "../examples/tracking/brand.json"

// The backend gets an account with a session's number, and that number with a position.
pub const session_app_json: Str = `
  {"data": {"account_id": "identifier", "session": "plain", "position": "plain"},
   "modules": {
     "login": {"runs": "phone", "collects": ["account_id", "session"],
               "sends": [{"data": ["account_id", "session"], "to": "backend"}]},
     "gps": {"runs": "phone", "collects": ["session", "position"],
             "sends": [{"data": ["session", "position"], "to": "backend"}]},
     "backend": {"runs": "outside", "always_on": true, "purposes": ["run"]}},
   "features": {"accounts": ["login"], "finder": ["gps"]}}
  `

pub const session_store_json: Str = `
  {"name": "S", "data_types": {"User ID": ["account_id"], "Location": ["position"]},
   "purposes": {"Functionality": ["run"]}, "exempt_data": ["session"]}
  `

pub fn app() -> App { json.decode_strict<App>(app_json) }

pub fn store() -> Store { json.decode_strict<Store>(store_json) }

pub fn bakery() -> Brand { json.decode_strict<Brand>(bakery_json) }

pub fn pharmacy() -> Brand { json.decode_strict<Brand>(pharmacy_json) }

pub fn session_app() -> App { json.decode_strict<App>(session_app_json) }

pub fn session_store() -> Store { json.decode_strict<Store>(session_store_json) }

pub fn tracking_app() -> App { json.decode_strict<App>(tracking_app_json) }

pub fn tracking_store() -> Store { json.decode_strict<Store>(tracking_store_json) }

pub fn tracking_brand() -> Brand { json.decode_strict<Brand>(tracking_brand_json) }

pub fn brand(features: List<Text>, services: List<Text> = []) -> Brand {
  Brand { name: "Test", features, services }
}
