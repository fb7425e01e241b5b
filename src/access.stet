// Who may do what. A handler's first parameter is one of the callers here.
import server/http

// A member's role in the library is `rank`, and a higher one includes the lower ones.
pub table Role | rank: Int {
  weaver       | 0
  sales        | 1
  designer     | 2
}

pub type Designer = http.Staff<Text>
