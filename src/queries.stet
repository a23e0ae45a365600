// What a route's query may have.
import error
import url
import server/http
import server/owned

// A list's `after` and `limit`. A page has at most 1,000 items.
pub type Paging = owned.Wanted<1000>

// The library skips a name that a handler doesn't read, so without this list a misspelled filter
// would get an unfiltered answer. `on` isn't here, since a caller's Group says if it may be given.
table names_read_by_get(path: Str) -> Str {
  "/accounts"                 => "after limit"
  "/accounts/:id/tokens"      => "after limit"
  "/bars"                     => "after limit serial compartment_id"
  "/bars/:id/corrections"     => "after limit"
  "/bars/:id/history"         => "after limit"
  "/compartments"             => "after limit"
  "/compartments/:id/bars"    => "after limit"
  "/depositors"               => "after limit"
  "/depositors/:id/bars"      => "after limit"
  "/depositors/:id/statement" => "after limit from to"
  "/disputes"                 => "after limit bar_id is_open"
  "/moves"                    => "after limit status"
  "/moves/:id/confirmations"  => "after limit"
  "/retests"                  => "after limit bar_id compartment_id"
  else                        => ""
}

pub fn refuse_unread_names(request: http.Request) {
  query = request.target().cut('?').1 else return
  is_get = request.method == "GET" or request.method == "HEAD"
  read = if is_get { names_read_by_get(request.route()) } else { "" }
  if url.parse_query(query).any(param => param.name != "on" and not read.words().has(param.name)) {
    fail error.new(400, "The query has a name that this route doesn't read.", code: "unknown_query")
  }
}
