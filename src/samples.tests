// The files in examples/, for tests to share.
import json
import ./app { App }
import ./brand { Brand }
import ./definitions { Store }

pub const app_json: Str = embed "../examples/app.json"
pub const store_json: Str = embed "../examples/store.json"
pub const bakery_json: Str = embed "../examples/brands/bakery.json"
pub const pharmacy_json: Str = embed "../examples/brands/pharmacy.json"

pub fn app() -> App { json.decode_strict<App>(app_json) }

pub fn store() -> Store { json.decode_strict<Store>(store_json) }

pub fn brand(features: List<Text>, services: List<Text> = []) -> Brand {
  Brand { name: "Test", features, services }
}
