// How every list is asked for and sent.
import codec
import error
import format
import json { Json }
import url
import server/http
import server/store

pub type PageSize = Int where 1 <= it <= 200

// `from` is the `next` of the page before. A list that has filters too takes this as a field of
// type `format.Flat<Wanted>`.
pub data Wanted { from: Text = "", limit: PageSize = 50 }
pub Wanted is http.Query

// Reads a list's query. The library would skip a name that it doesn't know, and so answer a
// misspelt filter with everything.
pub fn read_query<T: http.Query + Owned + http.Input>(
  request: http.Request,
  query: http.Later<T>,
) -> T {
  for sent in url.parse_query(request.target().cut('?').1 else "") {
    if not names_in<T>.has(sent.name) {
      fail error.with_field(error.bad_request("isn't a name that this list takes"), sent.name)
    }
  }

  query.read()
}

const names_in<T: http.Query>: List<Str> = format.names_of<T, http.InQuery>()

pub data Page<T> { items: List<T>, next: Text? }
pub Page<T: Json> is Json { writes_null = true }

pub fn of<T: Copy + Owned>(take page: store.Page<T>) -> Page<T> {
  Page { items: page.items, next: page.next }
}

// ## Lists that are worked out at each request
// A cursor is the sort key of the last item that was sent, so it keeps its place when items go.

pub fn cursor_at<Key: Json>(key: Key) -> Text { codec.base64_url(json.encode(key)) }

// Returns the key that the page has to start after, or none for the first page.
pub fn read_cursor<Key: Json + Owned>(from: Str) -> Key? {
  if from == "" { return none }
  some(error.check_field("from", key_in<Key>(from), "must be the `next` of a page of this list"))
}

fn key_in<Key: Json + Owned>(cursor: Str) -> Key? {
  decoded = try codec.from_base64_exact(cursor, codec.base64_url_safe)
  json.try_decode<Key>(try decoded.utf8())
}

// `items` is the rest of the list, or enough of it to run over the limit.
pub fn first_page<T: Copy + Owned, Key: Json + Owned>(
  take items: List<T>,
  limit: PageSize,
  key: fn(T) -> Key,
) -> Page<T> {
  claim identical(result.items, (old items)[..min(limit, (old items).size)])
  claim (result.next is none) == ((old items).size <= limit)

  if items.size <= limit { return Page { items, next: none } }
  items.truncate(limit)
  next = cursor_at(key(items[limit - 1]))
  Page { items, next }
}
