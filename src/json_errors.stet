// Tells whoever wrote a policy or a history why its JSON was refused.
import json

// An error's own text is meant for a log, so it leaves out a name that only the input has.
pub fn explain(error: json.Error) -> Text {
  // A path has the input's escapes, and a very long one may be cut in the middle of an escape.
  name = json.quote(json.unquote("\"{error.path}\"") else error.path)
  if error.cause is :duplicate_name { return "{name}: {error.reason}" }
  "{error}".replace("the name at column", "the name {name} at column")
}
