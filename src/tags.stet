// ETags and `If-Match`, which keep one senior adviser from undoing another's edit unawares.
import codec
import error
import json { Json }
import sha256
import server/http { Request, Response }
import server/store { Table }

// A tag is a hash of the row, so no route has to remember to change it.
fn version_of<T: Json>(row: T) -> http.Version {
  http.Version { tag: codec.hex(sha256.sha256(json.encode(row))) }
}

pub fn tagged<T: Json>(status: http.Success, row: T) -> Response {
  http.json_of(status, row).header("etag", version_of(row).etag())
}

// Call this in the change that writes the row, so that nobody else can write it in between.
pub fn check_if_match<T: Json + Copy + Owned>(request: Request, rows: Table<Text, T>, id: Str) {
  if request.header("if-match") is none { return }
  if request.check_preconditions(rows.get(id).map(row => version_of(row))) is not :full {
    fail error.new(412, "it has changed since it was read", code: "precondition_failed")
  }
}
