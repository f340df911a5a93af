import server/scenarios { anonymous, count_files_containing, day, kill, start, wait }
import ./scenes {
  ThreeSigners, consenting, hire_team, log_in, note_profile, observe, publish_three_signers,
  sign_up, with_server, withdraw_as,
}

test "consent is given and withdrawn, and survives a crash" with scenarios {
  with_server(() => {
    ann = sign_up("ann")
    expect ann.get("/me").json_at("consented_at") == "null"
    expect ann.put("/me/consent", "").status() == 204
    given_at = ann.get("/me").text_at("consented_at")

    kill()
    start([])
    wait(day)
    expect ann.put("/me/consent", "").status() == 204
    expect ann.get("/me").text_at("consented_at") == given_at

    expect ann.delete("/me/consent").status() == 204
    expect ann.get("/me").json_at("consented_at") == "null"
  })
}

test "a signer's session can't read or withdraw anything once they log out" with scenarios {
  with_server(() => {
    team = hire_team()
    signer = team.enroll("ann")
    (ann, water) = (signer.client, team.record(signer, "agua w chin tap").id)
    expect ann.post("/logout", "").status() == 204

    for path in ["/me", "/me/observations"] { expect ann.get(path).status() == 401 }
    for path in ["/me", "/me/consent", "/me/observations/{water}"] {
      expect ann.delete(path).status() == 401
    }

    expect log_in("ann").get("/me/observations").text_at("items.0.id") == water
  })
}

test "an old session needs the password to delete the account" with scenarios {
  with_server(() => {
    ann = sign_up("ann")
    wait(day)
    expect ann.delete("/me").status() == 403
    expect ann.call("DELETE", "/me", `{"password":"ann password"}`).status() == 204
    expect ann.get("/me").status() == 401
  })
}

test "a signer withdraws one example, or all of them for good" with scenarios {
  with_server(() => {
    team = hire_team()
    (ann, bo) = (team.enroll("ann"), team.enroll("bo"))
    water = team.record(ann, "agua w chin tap")
    _ = team.record(ann, "leche s neutral squeeze")
    _ = team.record(bo, "agua w chin tap")

    expect bo.client.delete("/me/observations/{water.id}").status() == 404
    expect ann.client.delete("/me/observations/{water.id}").status() == 204
    left = ann.client.get("/me/observations")
    expect left.int_at("items.size") == 1 and left.text_at("items.0.gloss") == "leche"

    _ = ann.client.delete("/me/consent")
    _ = ann.client.put("/me/consent", "")
    expect ann.client.get("/me/observations").int_at("items.size") == 0
    expect bo.client.get("/me/observations").int_at("items.size") == 1
  })
}

test "what's withdrawn is erased from the server's files within a day" with scenarios {
  by_editor = each(false, true)
  with_server(() => {
    team = hire_team()
    ann = team.enroll("ann", community: "bluefields")
    retrying = team.researcher.with_header("idempotency-key", "k")
    _ = observe(retrying, ann.id, "tortuga a neutral wiggle", note: "By the lagoon")
    words = ["bluefields", "tortuga", "By the lagoon"]
    expect words.all(word => count_files_containing(word) > 0)

    _ = team.withdraw(ann, by_editor)
    wait(day)
    expect words.all(word => count_files_containing(word) == 0)
  })
}

// ## An editor acts for a signer

test "an editor lists a signer's examples just as the signer does" with scenarios {
  with_server(() => {
    ThreeSigners { team, ana, bea, .. } = publish_three_signers()
    path = "/signers/{ana.id}/observations"
    expect team.editor.get(path).int_at("items.size") == 2
    expect team.editor.get(path).body == ana.client.get("/me/observations").body

    from = team.editor.get("{path}?limit=1").text_at("next")
    for query in ["limit=1", "limit=1&from={from}"] {
      expect team.editor.get("{path}?{query}").body
        == ana.client.get("/me/observations?{query}").body
    }

    for id in [ana.id, bea.id, "nobody"] {
      expect team.researcher.get("/signers/{id}/observations").status() == 403
      expect bea.client.get("/signers/{id}/observations").status() == 403
      expect anonymous().get("/signers/{id}/observations").status() == 401
    }
  })
}

test "an editor can't tell an unknown id from an account that doesn't consent" with scenarios {
  with_server(() => {
    team = hire_team()
    (ana, bea) = (consenting("ana"), sign_up("bea").get("/me").text_at("id"))
    expect team.editor.get("/signers/{ana.id}/observations").json_at("items") == "[]"
    expect ana.client.delete("/me/consent").status() == 204

    unknown = team.editor.get("/signers/nobody/observations")
    for id in [ana.id, bea, "x".repeat(4_000)] {  // A path may have 4,096 bytes.
      listed = team.editor.get("/signers/{id}/observations")
      expect listed.status() == 404 and listed.body == unknown.body
      for name in ["ana", "bea"] {
        refused = withdraw_as(team.editor, id, name)
        expect refused.status() == 404 and refused.body == unknown.body
      }
    }
  })
}

fn ThreeSigners.expect_ana_gone(self) {
  entries = anonymous().get("/editions/1/entries")
  expect entries.int_at("items.size") == 1 and entries.json_at("items.0.established") == "[]"
  expect entries.int_at("items.0.isolated.0.signers") == 2
  expect entries.int_at("items.0.isolated.0.examples.size") == 2
  expect entries.json_at("items.0.isolated.0.communities") == "[]"
  expect entries.json_at("items.0.isolated.0.age_groups") == "[]"
  expect @team.researcher.get("/variants").json_at("items") == "[]"

  listed = @team.researcher.get("/signers")
  expect listed.int_at("items.size") == 2
  expect listed.text_at("items.0.name") == "bea" and listed.text_at("items.1.name") == "carla"
  expect observe(@team.researcher, @ana.id, "agua w chin tap").status() == 404
  expect @team.editor.get("/signers/{@ana.id}/observations").status() == 404
  expect withdraw_as(@team.editor, @ana.id, "ana").status() == 404
}

test "an editor withdraws for a signer, and that survives a crash" with scenarios {
  with_server(() => {
    three = publish_three_signers()
    expect withdraw_as(three.team.editor, three.ana.id, "ana").status() == 204
    three.expect_ana_gone()

    kill()
    start([])
    three.expect_ana_gone()
  })
}

test "a withdrawal for a signer takes an editor, and that signer's exact name" with scenarios {
  with_server(() => {
    ThreeSigners { team, ana, bea, .. } = publish_three_signers()
    paths = ["/editions/1/entries", "/signers", "/variants"]
    shown = paths.map(path => team.editor.get(path).body)

    for name in ["bea", "Ana", "ana ", "an\u{200b}a", "editor", ""] {
      refused = withdraw_as(team.editor, ana.id, name)
      expect refused.status() == 409 and refused.text_at("error") == "wrong_signer"
    }

    for body in ["\{}", `{"name":null}`, ""] {
      expect team.editor.call("DELETE", "/signers/{ana.id}/consent", body).status() == 400
    }

    for id in [ana.id, "nobody"] {
      for by in [team.researcher, ana.client, bea.client] {
        expect withdraw_as(by, id, "ana").status() == 403
      }

      expect withdraw_as(anonymous(), id, "ana").status() == 401
    }

    researcher = team.researcher.get("/me").text_at("id")
    expect withdraw_as(team.editor, researcher, "researcher").status() == 404
    expect paths.map(path => team.editor.get(path).body) == shown
  })
}

test "an editor can withdraw for anyone who could join, by the name that's listed" with scenarios {
  name = each("ana@example.com", "Ana@Example.com", "Ana.María")
  with_server(() => {
    (team, ana) = (hire_team(), consenting(name))
    listed = team.editor.get("/signers").text_at("items.0.name")
    expect withdraw_as(team.editor, ana.id, listed).status() == 204
  })
}

test "an editor's withdrawal frees the participant code, and leaves the account" with scenarios {
  with_server(() => {
    ThreeSigners { team, ana, .. } = publish_three_signers()
    expect withdraw_as(team.editor, ana.id, "ana").status() == 204
    again = consenting("ana2")
    expect note_profile(team.researcher, again.id, "p01", "managua", "1980s").status() == 204
    expect anonymous().get("/editions/1/entries").int_at("items.0.isolated.0.signers") == 2

    first = log_in("ana")
    me = first.get("/me")
    expect me.json_at("consented_at") == "null" and me.json_at("profile") == "null"
    expect first.put("/me/consent", "").status() == 204
    expect team.editor.get("/signers/{ana.id}/observations").json_at("items") == "[]"
  })
}

test "a repeat of an editor's withdrawal doesn't take a later consent" with scenarios {
  with_server(() => {
    (team, ana) = (hire_team(), consenting("ana"))
    retrying = team.editor.with_header("idempotency-key", "k")
    expect withdraw_as(retrying, ana.id, "ana").status() == 204
    expect ana.client.put("/me/consent", "").status() == 204
    expect withdraw_as(retrying, ana.id, "ana").status() == 204
    expect ana.client.get("/me").json_at("consented_at") != "null"
  })
}
