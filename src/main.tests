// Tests of the whole server: who may see what, races, and failures.
import json
import tasks
import server/access_test { Customer }
import server/request_search
import server/scenarios { anonymous }
import server/two_worlds
import ./scenes {
  consenting, correct_as, hire_team, log_in, merge_as, note_profile, observe, review_as, set_role,
  sign_up, split_as, with_server, withdraw_as,
}

// What the server keeps apart is one contributor's data from another's.
fn set_up_contributor(name: Str) -> Customer {
  team = hire_team(prefix: "{name}-")
  signer = team.enroll(name)
  tap = team.record(signer, "{name} w chin tap", note: "as {name} signs it")
  team.approve(tap)
  _ = merge_as(team.editor, tap.variant, team.record(signer, "{name} w chin circle").variant)
  _ = split_as(team.editor, tap.variant, "w chin circle")
  _ = team.release()
  _ = correct_as(team.editor, tap.variant, "{name} again")

  // These work only once, so they come after the researcher's last step.
  kept = team.record(signer, "{name} b chin tap").variant
  typo = team.record(signer, "typo-{name} b chin tap").variant
  _ = withdraw_as(team.editor, team.enroll("{name}-locked-out").id, "{name}-locked-out")
  _ = correct_as(team.editor, typo, name, join: kept)

  // These leave by logging out, and by losing their role.
  (spare, demoted) = (log_in(team.editor.name), sign_up("{name}-demoted"))
  _ = set_role(team.admin, demoted.name, "admin")
  demotion = json.object().put("name", demoted.name).put("role", "contributor").finish()
  Customer {
    people: [signer.client],
    staff: [team.admin, team.editor, team.researcher],
    staff_only: ["/roles", "/signers/*", "/variants/*", "POST /editions"],
    refused: [
      (team.editor, "/roles"),
      (team.researcher, "POST /variants/* /editions"),
      (team.researcher, "PUT /variants/:id/gloss"),
      (team.researcher, "GET /signers/:signer/observations"),
      (team.researcher, "/signers/:signer/consent"),
    ],
    leavers: [
      (spare, spare.new_request("POST", "/logout", "")),
      (demoted, team.admin.new_request("PUT", "/roles", demotion)),
    ],
  }
}

test "each route keeps contributors apart" with scenarios {
  set_time_limit(5m)
  access_test.run(with_server, set_up_contributor, [:shared("GET /editions/*")])
}

// This sends thousands of generated requests, and fails if one breaks a rule in state_rules.stet,
// causes a panic or gets a 500.
test "no sequence of requests breaks a rule" (seed: request_search.Seed) with scenarios {
  request_search.run(with_server, seed, set_up_contributor)
}

// This runs in two worlds, and fails if an outsider is sent anything different by any route.
test "outsiders can't tell that an unreviewed observation exists" with scenarios {
  two_worlds.run(with_server, worlds => {
    team = hire_team()
    (ann, bo) = (team.enroll("ann"), team.enroll("bo"))
    _ = team.publish(bo, "agua w chin tap")
    _ = team.release()
    _ = worlds.secretly(
      owner: ann.client,
      outsiders: [bo.client, anonymous()],
      () => observe(team.researcher, ann.id, "leche b chin tap"),
    )
    worlds.also_get([
      "/editions/1/entries?limit=1",
      "/editions/1/pairs?handshape=w&location=chin&movement=tap",
    ])
  })
}

// With `only: []` there are no faults, and just the order of the server's tasks changes.
test "a withdrawal wins a race with recording, approving and releasing" with scenarios {
  by_editor = each(false, true)
  with_server(() => {
    team = hire_team()
    ann = team.enroll("ann")
    water = team.record(ann, "agua w chin tap")
    replies = simulate(only: [], () => tasks.map_index(4, task => match task {
      0 => observe(team.researcher, ann.id, "agua w chin tap")
      1 => review_as(team.editor, water.variant, "approved", [water.id])
      2 => team.editor.post("/editions", `{"title":"First"}`)
      else => team.withdraw(ann, by_editor)
    }))

    expect replies[0].status() is 201 | 404 and replies[1].status() is 204 | 404
    expect replies[2].status() == 201 and replies[3].status() == 204
    expect ann.client.get("/me/observations").json_at("items") == "[]"
    expect anonymous().get("/editions/1/entries").json_at("items") == "[]"
  })
}

// Nobody could withdraw a consent that outlived its account.
test "deleting an account wins a race with consenting again and being recorded" with scenarios {
  with_server(() => {
    team = hire_team()
    ann = team.enroll("ann")
    replies = simulate(only: [], () => tasks.map_index(4, task => match task {
      0 => ann.client.delete("/me")
      1 => ann.client.put("/me/consent", "")
      2 => note_profile(team.researcher, ann.id, "code of ann", "managua", "1980s")
      else => observe(team.researcher, ann.id, "agua w chin tap")
    }))

    expect replies[0].status() == 204 and replies[1].status() is 204 | 401
    expect replies[2].status() is 204 | 404 and replies[3].status() is 201 | 404
    expect team.researcher.get("/signers").json_at("items") == "[]"
    expect team.researcher.get("/variants").json_at("items") == "[]"
  })
}

test "two accounts that are given one participant code at once don't both get it" with scenarios {
  with_server(() => {
    team = hire_team()
    accounts = [consenting("ann"), consenting("anita")]
    statuses = simulate(only: [], () => tasks.map_index(2, at => {
      note_profile(team.researcher, accounts[at].id, "p1", "managua", "1980s").status()
    }))

    expect statuses.sorted() == [204, 409]
  })
}

test "a new sign that's recorded twice at once makes one variant" with scenarios {
  with_server(() => {
    team = hire_team()
    signers = [team.enroll("ann"), team.enroll("bo")]
    variants = simulate(only: [], () => {
      tasks.map_index(2, at => team.record(signers[at], "agua w chin tap").variant)
    })

    expect variants[0] == variants[1]
  })
}

// This runs many times, with a crash, a power loss, a full disk or a failed sync at each write.
test "whatever fails, a withdrawal is whole, and one that was acknowledged stays" with scenarios {
  by_editor = each(false, true)
  with_server(() => {
    team = hire_team()
    ann = team.enroll("ann")
    for gloss in ["agua", "leche"] { _ = team.publish(ann, "{gloss} w chin tap") }
    _ = team.release()
    reply = simulate(() => team.withdraw(ann, by_editor))

    still_consents = ann.client.get("/me").json_at("consented_at") != "null"
    if reply.end is :status(204) { expect not still_consents }
    expect anonymous().get("/editions/1/entries").int_at("items.size")
      == if still_consents { 2 } else { 0 }
  })
}
