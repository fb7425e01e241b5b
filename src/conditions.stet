// The ETags and conditional writes that keep one designer's save from replacing another's.
import codec
import error
import json { Json }
import sha256
import server/http { Request }

// A strong tag, which depends on nothing but the design's own content.
pub fn etag<T: Json>(design: T) -> Text {
  json.quote(codec.hex(sha256.sha256(json.encode(design))))
}

// Refuses a write whose If-Match or If-None-Match fails. `saved` has to be read in the write's own
// change. `Request.check_preconditions` would also refuse some writes that HTTP allows: one with a
// long list of tags, and a new design with If-Unmodified-Since.
pub fn check<T: Json>(request: Request, saved: T?) {
  is_stale = request.header("if-match") is some(tags) and not has_tag(tags, saved)
  is_unwanted =
    request.header("if-none-match") is some(tags) and has_tag(tags.replace(`W/"`, `"`), saved)
  if is_stale or is_unwanted {
    fail error.new(
      412,
      "what's saved isn't what you expected, so read it again",
      code: "precondition_failed",
    )
  }
}

// Our own tags have no commas, so it does no harm to split another at one.
fn has_tag<T: Json>(header: Str, saved: T?) -> Bool {
  tags = header.split(',').map(tag => tag.trim())
  saved is some(design) and (tags.all(tag => tag == "*") or tags.has(etag(design)))
}
