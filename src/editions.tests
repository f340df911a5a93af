import json
import server/scenarios { anonymous }
import ./scenes {
  ThreeSigners, SixSigners, correct_as, hire_team, merge_as, note_profile, publish_three_signers,
  publish_six_signers, review_as, split_as, with_server,
}

fn water_in(edition: Int) -> scenarios.Reply {
  anonymous().get("/editions/{edition}/entries?gloss=Agua")
}

test "an example is published once it's approved and an edition is released" with scenarios {
  with_server(() => {
    team = hire_team()
    ann = team.enroll("ann")
    water = team.record(ann, "agua w chin tap", note: "At home")
    expect team.release() == 1
    team.approve(water)
    expect water_in(1).json_at("items") == "[]" and water_in(2).status() == 404

    unreviewed = team.record(ann, "agua w chin tap")
    expect team.release() == 2
    expect water_in(1).json_at("items") == "[]"
    shown = water_in(2)
    expect shown.text_at("items.0.isolated.0.examples.0.note") == "At home"
    expect shown.header("cache-control").contains("no-store")
    for secret in [unreviewed.id, ann.id, "managua", "1980s"] { expect not shown.contains(secret) }
    expect anonymous().get("/editions").int_at("items.0.number") == 2
  })
}

test "a withdrawal takes the example and its labels out of every edition" with scenarios {
  with_server(() => {
    team = hire_team()
    signers =
      ["ann", "bo", "cy"].map(name => team.enroll(name)) + [team.enroll("di", community: "León")]
    examples = signers.map(signer => team.publish(signer, "agua w chin tap"))
    editions = [team.release(), team.release()]
    expect water_in(1).json_at("items.0.established.0.communities") == `["managua"]`

    _ = signers[0].client.delete("/me/observations/{examples[0].id}")
    for edition in editions {
      shown = water_in(edition)
      expect not shown.contains(examples[0].id)
      expect shown.json_at("items.0.established.0.communities") == "[]"
      expect shown.json_at("items.0.established.0.age_groups") == `["1980s"]`
    }

    _ = signers[1].client.delete("/me/consent")
    for edition in editions {
      shown = water_in(edition)
      expect shown.int_at("items.0.established.size") == 0
        and shown.int_at("items.0.isolated.0.signers") == 2
      expect shown.json_at("items.0.isolated.0.age_groups") == "[]"
    }

    for signer in signers[2..] { expect signer.client.delete("/me").status() == 204 }
    for edition in editions { expect water_in(edition).json_at("items") == "[]" }
  })
}

test "a merge, a split or a rejection shows only in later editions" with scenarios {
  with_server(() => {
    team = hire_team()
    tap = team.publish(team.enroll("ann"), "agua w chin tap")
    _ = team.publish(team.enroll("bo"), "agua w chin tap")
    circle = team.publish(team.enroll("cy"), "agua w chin circle")
    apart = water_in(team.release())
    expect apart.int_at("items.0.isolated.size") == 2

    _ = merge_as(team.editor, tap.variant, circle.variant)
    merged = water_in(team.release())
    expect merged.int_at("items.0.established.0.signers") == 3
      and merged.int_at("items.0.isolated.size") == 0

    _ = split_as(team.editor, tap.variant, "w chin circle")
    _ = review_as(team.editor, tap.variant, "rejected", [tap.id])
    last = water_in(team.release())
    expect last.int_at("items.0.isolated.size") == 2 and not last.contains(tap.id)
    expect water_in(1).body == apart.body and water_in(2).body == merged.body
  })
}

test "a corrected profile stops supporting its old label" with scenarios {
  with_server(() => {
    team = hire_team()
    signers = ["ann", "bo", "cy"].map(name => team.enroll(name))
    for signer in signers { _ = team.publish(signer, "agua w chin tap") }
    expect water_in(team.release()).int_at("items.0.established.0.communities.size") == 1
    _ = note_profile(team.editor, signers[0].id, "code of ann", "León", "1980s")
    expect water_in(1).int_at("items.0.established.0.communities.size") == 0
  })
}

test "an editor may ask for more signers, but not for fewer" with scenarios {
  with_server(() => {
    team = hire_team()
    for name in ["ann", "bo", "cy"] { _ = team.publish(team.enroll(name), "agua w chin tap") }
    expect team.researcher.post("/editions", `{"title":"Mine"}`).status() == 403
    expect team.editor.post("/editions", `{"title":"Lax","min_signers":2}`).status() == 400
    expect team.editor.post("/editions", `{"title":"Strict","min_signers":4}`).status() == 201
    expect water_in(1).int_at("items.0.established.size") == 0
    expect water_in(team.release()).int_at("items.0.established.size") == 1
  })
}

test "a title may have 200 bytes, and an edition may ask for 1,000 signers" with scenarios {
  with_server(() => {
    ThreeSigners { team, .. } = publish_three_signers()
    longest = "ñ".repeat(100)
    refused: List<(Text, Int)> = [(" ", 3), (longest + "x", 3), ("Strict", 1_001)]
    for (title, min_signers) in refused {
      body = json.object().put("title", title).put("min_signers", min_signers).finish()
      expect team.editor.post("/editions", body).status() == 400
    }

    body = json.object().put("title", longest).put("min_signers", 1_000).finish()
    released = team.editor.post("/editions", body)
    expect released.status() == 201 and released.int_at("number") == 2
    shown = water_in(2)
    expect shown.json_at("items.0.established") == "[]"
    expect shown.int_at("items.0.isolated.0.signers") == 3
    expect shown.json_at("items.0.isolated.0.communities") == "[]"
    expect shown.json_at("items.0.isolated.0.age_groups") == "[]"
    expect anonymous().get("/editions/2/inventory").json_at("items") == "[]"
  })
}

test "a release between pages doesn't disturb the list of editions" with scenarios {
  with_server(() => {
    ThreeSigners { team, .. } = publish_three_signers()
    expect team.release() == 2 and team.release() == 3
    first = anonymous().get("/editions?limit=2")
    expect first.int_at("items.size") == 2
    expect first.int_at("items.0.number") == 3 and first.int_at("items.1.number") == 2

    expect team.release() == 4
    rest = anonymous().get("/editions?limit=2&from={first.text_at("next").percent_encode()}")
    expect rest.int_at("items.size") == 1 and rest.int_at("items.0.number") == 1
    expect rest.json_at("next") == "null"
  })
}

test "only removing an example takes a name in its gloss out of an edition" with scenarios {
  with_server(() => {
    ThreeSigners { team, ana, bea, .. } = publish_three_signers()
    form = scenes.form_json(["b", "chest", "tap"])
    body = json.object().put("gloss", "Seña de Ana").object("form", form).finish()
    recorded = team.researcher.post("/signers/{ana.id}/observations", body)
    (id, variant) = (recorded.text_at("id"), recorded.text_at("variant"))
    expect review_as(team.editor, variant, "approved", [id]).status() == 204
    expect team.release() == 2

    expect correct_as(team.editor, variant, "maestra").status() == 204
    expect review_as(team.editor, variant, "rejected", [id]).status() == 204
    found = anonymous().get("/editions/2/entries?handshape=b")
    expect found.text_at("items.0.gloss") == "seña de ana"

    expect team.editor.delete("/signers/{bea.id}/observations/{id}").status() == 404
    expect team.editor.delete("/signers/{ana.id}/observations/{id}").status() == 204
    left = anonymous().get("/editions/2/entries")
    expect left.int_at("items.size") == 1 and left.text_at("items.0.gloss") == "agua"
    expect left.int_at("items.0.established.size") == 1
  })
}

test "a variant lists its confirmed signs, and a merge doesn't pool them" with scenarios {
  with_server(() => {
    _ = publish_six_signers()
    cheek = `{"form":{"handshape":"w","location":"cheek","movement":"tap"},"signers":3,`
      + `"communities":["león"],"age_groups":["1990s"]}`
    chin = `{"form":{"handshape":"w","location":"chin","movement":"tap"},"signers":3,`
      + `"communities":["managua"],"age_groups":["1980s"]}`

    for query in ["", "location=chin"] {
      shown = anonymous().get("/editions/1/entries?{query}")
      (agua, casa, vino) = ("items.0.isolated.0", "items.1.established.0", "items.3.established.0")
      expect shown.int_at("{vino}.signers") == 6
      expect shown.json_at("{vino}.communities") == `["león","managua"]`
      expect shown.json_at("{vino}.age_groups") == `["1980s","1990s"]`
      expect shown.json_at("{vino}.forms") == "[{cheek},{chin}]"
      expect shown.int_at("{casa}.signers") == 3 and shown.json_at("{casa}.forms") == "[]"
      expect shown.int_at("{agua}.examples.size") == 3 and shown.json_at("{agua}.forms") == "[]"
    }
  })
}

test "a variant's headline is the form with the most signers" with scenarios {
  with_server(() => {
    SixSigners { team, signers } = publish_six_signers()
    _ = team.publish(signers[3], "vino w chin tap")
    shown = anonymous().get("/editions/{team.release()}/entries?gloss=vino")
    expect shown.text_at("items.0.established.0.forms.0.form.location") == "chin"
    expect shown.int_at("items.0.established.0.forms.0.signers") == 4
    expect shown.text_at("items.0.established.0.forms.1.form.location") == "cheek"
  })
}
