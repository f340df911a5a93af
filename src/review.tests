import server/scenarios { anonymous }
import ./scenes { ThreeSigners, hire_team, publish_three_signers, review_as, with_server }

test "an editor decides only on the observations that they name" with scenarios {
  with_server(() => {
    team = hire_team()
    ann = team.enroll("ann", community: "León")
    seen = team.record(ann, "agua w chin tap", note: "At home")
    shown = team.editor.get("/variants/{seen.variant}")
    expect shown.text_at("observations.0.note") == "At home"
    expect shown.text_at("observations.0.community") == "león"
    expect shown.text_at("observations.0.review") == "pending"

    _ = team.record(ann, "agua w chin tap")
    expect review_as(team.researcher, seen.variant, "approved", [seen.id]).status() == 403
    expect review_as(team.editor, seen.variant, "approved", []).status() == 400
    expect review_as(team.editor, seen.variant, "approved", [seen.id]).status() == 204
    for review in ["pending", "approved"] {
      expect team.editor.get("/variants?review={review}").int_at("items.0.observations") == 1
    }

    expect team.editor.get("/variants/{seen.variant}").int_at("signers") == 1
  })
}

test "a decision that names a withdrawn observation changes nothing" with scenarios {
  with_server(() => {
    team = hire_team()
    (ann, bo) = (team.enroll("ann"), team.enroll("bo"))
    (kept, gone) = (team.record(ann, "agua w chin tap"), team.record(bo, "agua w chin tap"))
    _ = bo.client.delete("/me/consent")
    expect review_as(team.editor, kept.variant, "approved", [kept.id, gone.id]).status() == 409
    expect team.editor.get("/variants?review=approved").int_at("items.size") == 0

    _ = ann.client.delete("/me/consent")
    expect team.editor.get("/variants/{kept.variant}").status() == 404
  })
}

test "an example that's sent back to pending leaves only the later editions" with scenarios {
  with_server(() => {
    ThreeSigners { team, carla, .. } = publish_three_signers()
    variant = team.editor.get("/variants?review=approved").text_at("items.0.id")
    id = carla.client.get("/me/observations").text_at("items.0.id")
    expect review_as(team.editor, variant, "pending", [id, id]).status() == 204
    queue = team.editor.get("/variants")
    expect queue.text_at("items.0.id") == variant and queue.int_at("items.0.observations") == 1

    expect team.release() == 2
    second = anonymous().get("/editions/2/entries")
    expect second.json_at("items.0.established") == "[]"
    expect second.int_at("items.0.isolated.0.signers") == 2
    for list in ["communities", "age_groups", "forms"] {
      expect second.json_at("items.0.isolated.0.{list}") == "[]"
    }

    first = anonymous().get("/editions/1/entries")
    expect first.int_at("items.0.established.0.signers") == 3
    expect first.json_at("items.0.established.0.communities") == `["managua"]`
    expect first.json_at("items.0.established.0.age_groups") == `["1980s"]`
  })
}

test "the queue lists each variant once, in pages" with scenarios {
  with_server(() => {
    team = hire_team()
    ann = team.enroll("ann")
    for _ in 0..3 {
      for gloss in ["leche", "agua", "casa"] { _ = team.record(ann, "{gloss} w chin tap") }
    }

    first = team.editor.get("/variants?limit=2")
    expect first.text_at("items.0.gloss") == "agua" and first.text_at("items.1.gloss") == "casa"
    second = team.editor.get("/variants?limit=2&from={first.text_at("next")}")
    expect second.int_at("items.size") == 1 and second.json_at("next") == "null"
    expect second.text_at("items.0.gloss") == "leche" and second.int_at("items.0.observations") == 3
    expect team.editor.get("/variants?gloss=CASA").int_at("items.size") == 1
  })
}
