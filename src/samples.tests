// The files in examples/, for tests to share.
import json
import ./app { App }

pub const app_json: Str = embed "../examples/app.json"

pub fn app() -> App { json.decode_strict<App>(app_json) }
