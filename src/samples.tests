// The files in examples/, for tests to share.
import json
import ./app { App }
import ./brand { Brand }

pub const app_json: Str = embed "../examples/app.json"

pub fn app() -> App { json.decode_strict<App>(app_json) }

pub fn brand(features: List<Text>, services: List<Text> = []) -> Brand {
  Brand { name: "Test", features, services }
}
