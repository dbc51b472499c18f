// Checks on a request's body that its type can't make.
import error
import json { Json }
import server/http

data NoFields is Json {}

// For a write that takes nothing. Whoever sends it a quantity means something that it wouldn't do.
pub fn check_empty(body: http.Body) {
  if body.bytes.is_empty() { return }
  _ = json.decode_strict<NoFields>(body.bytes) catch _ {
    fail error.bad_request("This takes no body, or just an empty object.")
  }
}
