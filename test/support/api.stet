// What the scripts share, to call the built server and check its answers.
import error
import json { Json }
import web

pub data Joined is Json { id: Text, token: Text }
pub data Recorded is Json { id: Text, variant: Text }
pub data Listed is Json { items: List<json.Tree>, next: Text? }

pub fn longest(term: Str) -> Text { term.pad_start(120, 'x') }

pub fn check(holds: Bool, what: Str) {
  if not holds { panic("expected that {what}") }
}

pub fn client(url: Url, member: Joined) -> web.Client {
  web.Client {
    site: web.site(url),
    auth: web.bearer_from_secret(copy member.token, url),
    timeout: 60s,
  }
}

pub fn send(api: web.Client, method: Str, path: Url, body: Str = "") {
  _ = api.request(path, web.Request { method, body: :bytes("application/json", body) })
}

// Like `send`, for a request that may be refused.
pub fn status_of(api: web.Client, method: Str, path: Url, body: Str = "", key: Str? = none) -> Int {
  var headers = List<(Str, Str)>()
  if key is some(text) { headers.push(("idempotency-key", text)) }
  sent = api.send(path, web.Request { method, headers, body: :bytes("application/json", body) })
  sent.status() else fail error.other("expected an answer, but {sent}")
}

pub fn check_status(status: Int, expected: Int, what: Str) {
  check(status == expected, "{what} gets {expected}, and not {status}")
}

pub fn approval(ids: List<Text>) -> Text {
  json.object().put("review", "approved").put("observations", ids).finish()
}

pub fn approve(editor: web.Client, variant: Str, ids: List<Text>) {
  send(editor, "POST", "/variants/{variant}/review", approval(ids))
}

// Counts the items on all the pages of a list.
pub fn count(api: web.Client, page_at: fn(Str) -> Url) -> Int {
  var total = 0, from = ""
  loop {
    page = api.get_json<Listed>(page_at(from))
    total += page.items.size
    from = page.next else return total
  }
}
