// Runs the built server with 100,000 examples of 2,000 confirmed signs, every two of which are a
// minimal pair, and checks that each kind of page takes under a second.
import json { Json }
import web
import ./support/api { check }
import ./support/live_server { LiveServer, Person, Sign, in_lanes }

const signer_count = 50
const sign_count = 2_000

data Item is Json { kind: Text, value: Text, signs: Int, pairs: Int }
data Inventory is Json { items: List<Item>, next: Text? }

// Every three signers share a community and an age group, so a sign has as many labels as it can.
fn enroll(server: LiveServer, at: Int) -> Text {
  signer = Person { ..server.join("signer{at}"), community: "c{at / 3}", age_group: "a{at / 3}" }
  server.take_consent(signer)
  signer.id
}

// Other scripts run beside this one, so a page gets three tries.
fn read_quickly<T: Json + Owned>(reader: web.Client, path: Url) -> T {
  for _ in 0..3 {
    started = Clock.monotonic()
    page = reader.get_json<T>(path)
    if Clock.monotonic() - started < 1s { return page }
  }

  panic("expected that a page takes under a second")
}

fn check_pairs(reader: web.Client) {
  first = read_quickly<api.Listed>(reader, "/editions/1/minimal-pairs?limit=200")
  from = first.next else panic("expected that there's a second page")
  second = read_quickly<api.Listed>(reader, "/editions/1/minimal-pairs?limit=200&from={from}")
  check(first.items.size == 200 and second.items.size == 200, "the pages of pairs are full")

  // The last gloss is only ever a pair's `b`, and a search that finds nothing never fills its page.
  last = read_quickly<api.Listed>(reader, "/editions/1/minimal-pairs?limit=200&gloss=g999")
  unmet = read_quickly<api.Listed>(reader, "/editions/1/minimal-pairs?gloss=g1&handshape=h2")
  check(last.items.size == 200 and unmet.items.is_empty(), "the filters apply")
}

fn check_inventory(reader: web.Client) {
  shapes = read_quickly<Inventory>(reader, "/editions/1/inventory?limit=200").items
  check(shapes.size == 200, "the page of handshapes is full")
  check(shapes.all(item => item.signs == 1 and item.pairs == sign_count - 1), "each is paired")
  labels = read_quickly<Inventory>(reader, "/editions/1/inventory?kind=community").items
  check(labels.size == signer_count / 3, "each group of three has its label")
  check(labels.all(item => item.pairs == sign_count * (sign_count - 1) / 2), "every pair has it")
}

fn main() {
  live_server.run(server => {
    signers = List.filled_by(signer_count, at => enroll(server, at))
    _ = in_lanes(sign_count, at => {
      server.publish_sign(Sign { gloss: "g{at}", handshape: "h{at}" }, signers, :short)
    })

    server.release()
    check_pairs(server.reader)
    check_inventory(server.reader)
  })
}
