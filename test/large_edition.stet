// Runs the built server with 100,000 examples of 2,000 confirmed signs, every two of which are a
// minimal pair, and checks that each kind of page takes under a second.
import exec
import json { Json }
import settings
import tasks
import web
import ./support/api { Joined, Recorded, approve, check, client, password, send, start }

const signer_count = 50
const sign_count = 2_000

data Item is Json { kind: Text, value: Text, signs: Int, pairs: Int }
data Inventory is Json { items: List<Item>, next: Text? }

// Every three signers share a community and an age group, so a sign has as many labels as it can.
fn enroll(url: Url, staff: web.Client, at: Int) -> Text {
  login = json.object().put("name", "signer{at}").put("password", password).finish()
  joined = web.Client { site: web.site(url), timeout: 60s }.post_json<Joined>("/join", login)
  send(client(url, joined), "PUT", "/me/consent")
  profile =
    json.object().put("code", "p{at}").put("community", "c{at / 3}").put("age_group", "a{at / 3}")
  send(staff, "PUT", "/signers/{joined.id}", profile.finish())
  joined.id
}

fn publish(staff: web.Client, signers: [Text], sign: Int) {
  form = json.object().put("handshape", "h{sign}").put("location", "chin").put("movement", "tap")
  body = json.object().put("gloss", "g{sign}").object("form", form).finish()
  recorded = signers.map(id => staff.post_json<Recorded>("/signers/{id}/observations", body))
  approve(staff, recorded[0].variant, recorded.map(each => each.id))
}

// Other scripts run beside this one, so a page gets three tries.
fn read_quickly<T: Json + Owned>(reader: web.Client, path: Url) -> T {
  for _ in 0..3 {
    started = Clock.monotonic()
    page = reader.get_json<T>(path)
    if Clock.monotonic() - started < 1s { return page }
  }

  panic("expected that a page takes under a second")
}

fn main() {
  url = settings.url("URL") else panic("URL isn't set")
  server = start()
  reader = web.Client { site: web.site(url), timeout: 60s }
  login = json.object().put("name", "admin").put("password", password).finish()
  staff = client(url, reader.post_json<Joined>("/login", login))

  signers = List.filled_by(signer_count, at => enroll(url, staff, at))
  _ = tasks.map_index(40, batch => {
    for sign in batch..sign_count by 40 { publish(staff, signers, sign) }
  })

  send(staff, "POST", "/editions", `{"title":"Large"}`)

  first = read_quickly<api.Listed>(reader, "/editions/1/minimal-pairs?limit=200")
  from = first.next else panic("expected that there's a second page")
  second = read_quickly<api.Listed>(reader, "/editions/1/minimal-pairs?limit=200&from={from}")
  check(first.items.size == 200 and second.items.size == 200, "the pages of pairs are full")

  // The last gloss is only ever a pair's `b`, and a search that finds nothing never fills its page.
  last = read_quickly<api.Listed>(reader, "/editions/1/minimal-pairs?limit=200&gloss=g999")
  unmet = read_quickly<api.Listed>(reader, "/editions/1/minimal-pairs?gloss=g1&handshape=h2")
  check(last.items.size == 200 and unmet.items.is_empty(), "the filters apply")

  shapes = read_quickly<Inventory>(reader, "/editions/1/inventory?limit=200").items
  check(shapes.size == 200, "the page of handshapes is full")
  check(shapes.all(item => item.signs == 1 and item.pairs == sign_count - 1), "each is paired")
  labels = read_quickly<Inventory>(reader, "/editions/1/inventory?kind=community").items
  check(labels.size == signer_count / 3, "each group of three has its label")
  check(labels.all(item => item.pairs == sign_count * (sign_count - 1) / 2), "every pair has it")

  _ = exec.stop(server, :term, 10s)
}
