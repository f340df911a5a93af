// Runs the built server at its quotas, with the longest texts: one signer's 10,000 observations, in
// glosses of 2,000 that all have different forms. It then checks that their withdrawal survives a
// kill, and fills the quota again to check the same of an editor's withdrawal for them.
import exec
import json
import settings
import tasks
import unix
import web
import ./support/api {
  Joined, Listed, Recorded, approve, check, client, count, longest, password, send, start,
}

const per_gloss = 2_000
const glosses = 5

data Split is json.Json { id: Text }
data Variant is json.Json { observations: List<json.Tree> }

// Records a full gloss, and approves it. The forms differ only in their handshape.
fn fill_gloss(staff: web.Client, signer: Str, gloss: Int) -> List<Recorded> {
  batches = tasks.map_index(20, batch => List.filled_by(per_gloss / 20, at => {
    form = json.object()
      .put("handshape", longest("{batch}-{at}"))
      .put("location", longest("chin"))
      .put("movement", longest("tap"))
    body = json.object()
      .put("gloss", longest("{gloss}"))
      .object("form", form)
      .put("note", "n".repeat(1_000))
    recorded = staff.post_json<Recorded>("/signers/{signer}/observations", body.finish())
    approve(staff, recorded.variant, [recorded.id])
    recorded
  }))

  batches.flatten()
}

// Enrolls a signer and records all that they may have. Returns the first gloss's observations.
fn fill_quota(staff: web.Client, signer: web.Client, id: Str) -> List<Recorded> {
  send(signer, "PUT", "/me/consent")
  send(staff, "PUT", "/signers/{id}", `{"code":"p1","community":"managua","age_group":"1980s"}`)
  recorded = fill_gloss(staff, id, 0)
  for gloss in 1..glosses { _ = fill_gloss(staff, id, gloss) }
  recorded
}

fn main() {
  url = settings.url("URL") else panic("URL isn't set")
  var server = start()
  reader = web.Client { site: web.site(url), timeout: 60s }
  login = json.object().put("name", "admin").put("password", password).finish()
  admin = reader.post_json<Joined>("/login", login)
  ann = reader.post_json<Joined>("/join", login.replace("admin", "ann"))
  staff = client(url, admin)
  signer = client(url, ann)

  recorded = fill_quota(staff, signer, ann.id)
  send(staff, "POST", "/editions", `{"title":"Apart"}`)

  kept = recorded[0].variant
  similar = staff.get_json<Listed>("/variants/{kept}/similar")
  check(similar.items.size == per_gloss - 1, "every other form is suggested")
  for other in recorded[1..] {
    send(
      staff,
      "POST",
      "/variants/{kept}/merge",
      json.object().put("absorb", other.variant).finish(),
    )
  }

  approve(staff, kept, recorded.map(each => each.id))
  _ = staff.get("/variants/{kept}")
  send(staff, "POST", "/editions", `{"title":"Merged"}`)

  // This is the largest correction, and neither edition may lose a sign by it.
  send(staff, "PUT", "/variants/{kept}/gloss", json.object().put("gloss", longest("new")).finish())

  // Nor by the largest that joins another variant, which is one of its own forms.
  (location, movement) = (longest("chin"), longest("tap"))
  form = json.object()
    .put("handshape", longest("0-0"))
    .put("location", location)
    .put("movement", movement)
  apart =
    staff.post_json<Split>("/variants/{kept}/split", json.object().object("form", form).finish()).id
  newest = json.object().put("gloss", longest("newest"))
  send(staff, "PUT", "/variants/{apart}/gloss", (copy newest).finish())
  send(staff, "PUT", "/variants/{kept}/gloss", newest.put("join", apart).finish())
  check(
    staff.get_json<Variant>("/variants/{apart}").observations.size == per_gloss,
    "all have joined",
  )

  for edition in 1..=2 {
    entries = count(reader, from => "/editions/{edition}/entries?from={from}")
    check(entries == glosses, "every gloss is published")
    pairs = count(
      reader,
      from => "/editions/{edition}/pairs?handshape=b&location={location}&movement={movement}&from={from}",
    )
    check(pairs == glosses * per_gloss, "every sign is paired")
  }

  send(signer, "DELETE", "/me/consent")
  _ = exec.stop(server, :kill, 0s)
  server = start()
  check(reader.get_json<Listed>("/editions").items.size == 2, "the editions are kept")
  check(count(reader, from => "/editions/1/entries?from={from}") == 0, "the examples are gone")

  _ = fill_quota(staff, signer, ann.id)
  send(staff, "POST", "/editions", `{"title":"Again"}`)
  check(count(reader, from => "/editions/3/entries?from={from}") == glosses, "they're published")
  listed = count(staff, from => "/signers/{ann.id}/observations?limit=200&from={from}")
  check(listed == glosses * per_gloss, "an editor lists every example")

  send(staff, "DELETE", "/signers/{ann.id}/consent", `{"name":"ann"}`)
  _ = exec.stop(server, :kill, 0s)
  server = start()
  check(count(reader, from => "/editions/3/entries?from={from}") == 0, "they're gone again")
  check(count(staff, from => "/signers?from={from}") == 0, "the consent is gone")

  // On Windows, :term is a kill.
  stopped = exec.stop(server, :term, 10s)
  check(stopped is :exited(0) or Process.system() is :windows, "the server stops cleanly")
}
