import server/scenarios { anonymous }
import ./scenes {
  ThreeSigners, consenting, fill, hire_team, observe, publish_three_signers, with_server,
}

test "observations of the same sign are clustered, and no others are" with scenarios {
  with_server(() => {
    team = hire_team()
    (ann, bo) = (team.enroll("ann"), team.enroll("bo"))
    first = team.record(ann, "agua w chin tap")
    expect team.record(bo, "AGUA W Chin tap").variant == first.variant

    others = ["agua y chin tap", "agua w chest tap", "agua w chin circle", "leche w chin tap"]
    variants = others.map(sign => team.record(bo, sign).variant)
    expect Set.of(variants).size == 4 and not variants.has(first.variant)
  })
}

test "only a researcher records, and only a consenting signer with a profile" with scenarios {
  with_server(() => {
    team = hire_team()
    (ann, bo) = (team.enroll("ann"), consenting("bo"))
    expect observe(ann.client, ann.id, "agua w chin tap").status() == 403
    expect observe(team.researcher, bo.id, "agua w chin tap").text_at("error") == "no_profile"

    _ = ann.client.delete("/me/consent")
    expect observe(team.researcher, ann.id, "agua w chin tap").status() == 404
  })
}

test "a note of up to 1,000 bytes is published exactly as it was sent" with scenarios {
  with_server(() => {
    ThreeSigners { team, ana, .. } = publish_three_signers()
    longest = "ñ".repeat(500)
    refused = observe(team.researcher, ana.id, "sol b chest circle", note: longest + "x")
    expect refused.status() == 400 and refused.text_at("field") == "note"

    notes: List<Text> = ["  Muy  LENTO ", longest]
    for note in notes {
      recorded = observe(team.researcher, ana.id, "sol b chest circle", note)
      expect recorded.status() == 201
      team.approve(scenes.Recorded {
        id: recorded.text_at("id"),
        variant: recorded.text_at("variant"),
      })
    }

    shown = anonymous().get("/editions/{team.release()}/entries?gloss=sol")
    published = [0, 1].map(at => shown.text_at("items.0.isolated.0.examples.{at}.note"))
    expect published.sorted() == notes
  })
}

test "a retried observation is saved once" with scenarios {
  with_server(() => {
    team = hire_team()
    ann = team.enroll("ann")
    retrying = team.researcher.with_header("idempotency-key", "k")
    for _ in 0..2 {
      expect observe(retrying, ann.id, "agua w chin tap").status() == 201
    }

    expect ann.client.get("/me/observations").int_at("items.size") == 1
  })
}

test "an editor removes a mistaken observation" with scenarios {
  with_server(() => {
    team = hire_team()
    ann = team.enroll("ann")
    path = "/signers/{ann.id}/observations/{team.record(ann, "agua w chin tap").id}"
    expect team.researcher.delete(path).status() == 403
    expect team.editor.delete(path).status() == 204
    expect team.editor.delete(path).status() == 404
    expect ann.client.get("/me/observations").int_at("items.size") == 0
  })
}

test "a signer and a gloss each have a quota" {
  var state = State {}
  fill(edit state, "agua", "w", 1_999)
  expect check_quotas(state, "bo", "agua") succeeds
  fill(edit state, "agua", "w", 1)
  expect check_quotas(state, "bo", "agua") fails error.Error { status: 409, .. }

  fill(edit state, "leche", "s", 7_999)
  expect check_quotas(state, "ana", "casa") succeeds
  fill(edit state, "leche", "s", 1)
  expect check_quotas(state, "ana", "casa") fails error.Error { status: 409, .. }
}
