import server/scenarios { anonymous, count_files_containing, day, kill, start, wait }
import ./scenes {
  Study, consenting, hire_team, log_in, observe, publish_study, sign_up, with_server,
}

test "consent is given and withdrawn, and survives a crash" with scenarios {
  with_server(() => {
    ann = sign_up("ann")
    expect ann.get("/me").json_at("consented_at") == "null"
    expect ann.put("/me/consent", "").status() == 204
    given_at = ann.get("/me").text_at("consented_at")

    kill()
    start([])
    wait(day)
    expect ann.put("/me/consent", "").status() == 204
    expect ann.get("/me").text_at("consented_at") == given_at

    expect ann.delete("/me/consent").status() == 204
    expect ann.get("/me").json_at("consented_at") == "null"
  })
}

test "a signer's session can't read or withdraw anything once they log out" with scenarios {
  with_server(() => {
    team = hire_team()
    signer = team.enroll("ann")
    (ann, water) = (signer.client, team.record(signer, "agua w chin tap").id)
    expect ann.post("/logout", "").status() == 204

    for path in ["/me", "/me/observations"] { expect ann.get(path).status() == 401 }
    for path in ["/me", "/me/consent", "/me/observations/{water}"] {
      expect ann.delete(path).status() == 401
    }

    expect log_in("ann").get("/me/observations").text_at("items.0.id") == water
  })
}

test "an old session needs the password to delete the account" with scenarios {
  with_server(() => {
    ann = sign_up("ann")
    wait(day)
    expect ann.delete("/me").status() == 403
    expect ann.call("DELETE", "/me", `{"password":"ann password"}`).status() == 204
    expect ann.get("/me").status() == 401
  })
}

test "a signer withdraws one example, or all of them for good" with scenarios {
  with_server(() => {
    team = hire_team()
    (ann, bo) = (team.enroll("ann"), team.enroll("bo"))
    water = team.record(ann, "agua w chin tap")
    _ = team.record(ann, "leche s neutral squeeze")
    _ = team.record(bo, "agua w chin tap")

    expect bo.client.delete("/me/observations/{water.id}").status() == 404
    expect ann.client.delete("/me/observations/{water.id}").status() == 204
    left = ann.client.get("/me/observations")
    expect left.int_at("items.size") == 1 and left.text_at("items.0.gloss") == "leche"

    _ = ann.client.delete("/me/consent")
    _ = ann.client.put("/me/consent", "")
    expect ann.client.get("/me/observations").int_at("items.size") == 0
    expect bo.client.get("/me/observations").int_at("items.size") == 1
  })
}

test "what's withdrawn is erased from the server's files within a day" with scenarios {
  with_server(() => {
    team = hire_team()
    ann = team.enroll("ann", community: "bluefields")
    retrying = team.researcher.with_header("idempotency-key", "k")
    _ = observe(retrying, ann.id, "tortuga a neutral wiggle", note: "By the lagoon")
    words = ["bluefields", "tortuga", "By the lagoon"]
    expect words.all(word => count_files_containing(word) > 0)

    _ = ann.client.delete("/me/consent")
    wait(day)
    expect words.all(word => count_files_containing(word) == 0)
  })
}

// ## An editor acts for a signer

test "an editor lists a signer's examples just as the signer does" with scenarios {
  with_server(() => {
    Study { team, ana, bea, .. } = publish_study()
    path = "/signers/{ana.id}/observations"
    expect team.editor.get(path).int_at("items.size") == 2
    expect team.editor.get(path).body == ana.client.get("/me/observations").body

    from = team.editor.get("{path}?limit=1").text_at("next")
    for query in ["limit=1", "limit=1&from={from}"] {
      expect team.editor.get("{path}?{query}").body
        == ana.client.get("/me/observations?{query}").body
    }

    for id in [ana.id, bea.id, "nobody"] {
      expect team.researcher.get("/signers/{id}/observations").status() == 403
      expect bea.client.get("/signers/{id}/observations").status() == 403
      expect anonymous().get("/signers/{id}/observations").status() == 401
    }
  })
}

test "an editor can't tell an unknown id from an account that doesn't consent" with scenarios {
  with_server(() => {
    team = hire_team()
    (ana, bea) = (consenting("ana"), sign_up("bea").get("/me").text_at("id"))
    expect team.editor.get("/signers/{ana.id}/observations").json_at("items") == "[]"
    expect ana.client.delete("/me/consent").status() == 204

    unknown = team.editor.get("/signers/nobody/observations")
    for id in [ana.id, bea, "x".repeat(4_000)] {  // A path may have 4,096 bytes.
      listed = team.editor.get("/signers/{id}/observations")
      expect listed.status() == 404 and listed.body == unknown.body
    }
  })
}
