// Runs the built server at its quotas, with the longest texts: one signer's 10,000 observations, in
// glosses of 2,000 that all have different forms. It then checks that their withdrawal survives a
// kill, and fills the quota again to check the same of an editor's withdrawal for them.
import json
import ./support/api { Listed, Recorded, approve, check, count, longest, send }
import ./support/live_server { LiveServer, Person, Sign, max_per_gloss }

const glosses = 5

data Split is json.Json { id: Text }
data Variant is json.Json { observations: List<json.Tree> }

// Records all that the signer may have, in forms that differ only in their handshape. Returns the
// first gloss's observations.
fn fill_quota(server: LiveServer, signer: Person) -> List<Recorded> {
  List.filled_by(glosses, gloss => server.fill_gloss(signer, "{gloss}", at => "{at}"))[0]
}

// Merges a full gloss's variants into one, and returns its id.
fn merge_all(server: LiveServer, recorded: [Recorded]) -> Text {
  kept = recorded[0].variant
  similar = server.staff.get_json<Listed>("/variants/{kept}/similar")
  check(similar.items.size == max_per_gloss - 1, "every other form is suggested")
  for other in recorded[1..] {
    body = json.object().put("absorb", other.variant).finish()
    send(server.staff, "POST", "/variants/{kept}/merge", body)
  }

  approve(server.staff, kept, recorded.map(each => each.id))
  _ = server.staff.get("/variants/{kept}")
  kept
}

// Makes the largest correction, and then the largest that joins another variant, which is one of
// this one's own forms.
fn correct_and_join(server: LiveServer, variant: Str) {
  staff = server.staff
  send(
    staff,
    "PUT",
    "/variants/{variant}/gloss",
    json.object().put("gloss", longest("new")).finish(),
  )

  split = json.object().object("form", Sign { gloss: "new", handshape: "0" }.form(:long)).finish()
  apart = staff.post_json<Split>("/variants/{variant}/split", split).id
  newest = json.object().put("gloss", longest("newest"))
  send(staff, "PUT", "/variants/{apart}/gloss", (copy newest).finish())
  send(staff, "PUT", "/variants/{variant}/gloss", newest.put("join", apart).finish())
  joined = staff.get_json<Variant>("/variants/{apart}")
  check(joined.observations.size == max_per_gloss, "all have joined")
}

fn check_all_published(server: LiveServer, edition: Int) {
  check(server.count_entries(edition) == glosses, "every gloss is published")
  (location, movement) = (longest("chin"), longest("tap"))
  pairs = count(
    server.reader,
    from => "/editions/{edition}/pairs?handshape=b&location={location}&movement={movement}&from={from}",
  )
  check(pairs == glosses * max_per_gloss, "every sign is paired")
}

fn main() {
  live_server.run(server => {
    ana = server.enroll("ana")
    recorded = fill_quota(server, ana)
    server.release()
    merged = merge_all(server, recorded)
    server.release()
    correct_and_join(server, merged)
    for edition in 1..=2 { check_all_published(server, edition) }

    server.withdraw(ana)
    server.restart()
    check(server.reader.get_json<Listed>("/editions").items.size == 2, "the editions are kept")
    check(server.count_entries(1) == 0, "the examples are gone")

    server.take_consent(ana)
    _ = fill_quota(server, ana)
    server.release()
    check(server.count_entries(3) == glosses, "they're published")
    listed = count(server.staff, from => "/signers/{ana.id}/observations?limit=200&from={from}")
    check(listed == glosses * max_per_gloss, "an editor lists every example")

    server.withdraw(ana, :by_editor)
    server.restart()
    check(server.count_entries(3) == 0, "they're gone again")
    check(count(server.staff, from => "/signers?from={from}") == 0, "the consent is gone")
    server.stop_cleanly()
  })
}
