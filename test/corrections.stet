// Runs the built server with one signer's 10,000 observations and the longest texts, and corrects
// every gloss after each of ten editions. Each edition has to keep its spelling, and the signer has
// to be able to withdraw from them all.
import exec
import json
import settings
import tasks
import web
import ./support/api {
  Joined, Recorded, approve, check, client, count, longest, password, send, start,
}

const per_gloss = 2_000
const glosses = 5
const editions = 10

fn spelling(gloss: Int, edition: Int) -> Text { longest("{gloss}-{edition}") }

// Records a full gloss as one approved variant, and returns its id.
fn fill_gloss(staff: web.Client, signer: Str, gloss: Int) -> Text {
  form = json.object()
    .put("handshape", longest("w"))
    .put("location", longest("chin"))
    .put("movement", longest("tap"))
  body = json.object()
    .put("gloss", spelling(gloss, 1))
    .object("form", form)
    .put("note", "n".repeat(1_000))
    .finish()
  recorded = tasks
    .map_index(20, _ => List.filled_by(per_gloss / 20, _ => {
      staff.post_json<Recorded>("/signers/{signer}/observations", body)
    }))
    .flatten()

  approve(staff, recorded[0].variant, recorded.map(each => each.id))
  recorded[0].variant
}

fn main() {
  url = settings.url("URL") else panic("URL isn't set")
  server = start()
  reader = web.Client { site: web.site(url), timeout: 60s }
  login = json.object().put("name", "admin").put("password", password).finish()
  staff = client(url, reader.post_json<Joined>("/login", login))
  ann = reader.post_json<Joined>("/join", login.replace("admin", "ann"))
  signer = client(url, ann)
  send(signer, "PUT", "/me/consent")
  send(staff, "PUT", "/signers/{ann.id}", `{"code":"p1","community":"managua","age_group":"1980s"}`)

  variants = List.filled_by(glosses, gloss => fill_gloss(staff, ann.id, gloss))
  for edition in 1..=editions {
    send(staff, "POST", "/editions", `{"title":"Next"}`)
    for gloss, variant in variants {
      body = json.object().put("gloss", spelling(gloss, edition + 1)).finish()
      send(staff, "PUT", "/variants/{variant}/gloss", body)
    }
  }

  for edition in 1..=editions {
    gloss = spelling(0, edition)
    found = count(reader, from => "/editions/{edition}/entries?gloss={gloss}&from={from}")
    check(found == 1, "each edition keeps its spelling")
  }

  check(count(reader, from => "/editions/1/entries?from={from}") == glosses, "each is listed once")
  send(signer, "DELETE", "/me/consent")
  check(count(reader, from => "/editions/1/entries?from={from}") == 0, "the examples are gone")

  _ = exec.stop(server, :term, 10s)
}
