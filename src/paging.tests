import server/scenarios { anonymous, served_routes }
import ./scenes {
  SixSigners, hire_team, note_profile, observe, publish_three_signers, publish_six_signers,
  with_server,
}

fn expect_refused(reply: scenarios.Reply, name: Str) {
  expect reply.status() == 400 and reply.text_at("message").contains(name)
}

test "a misspelt filter is refused by name" with scenarios {
  with_server(() => {
    team = hire_team()
    (ana, bea, carla) = (team.enroll("ana"), team.enroll("bea"), team.enroll("carla"))
    for signer in [ana, bea] { _ = team.publish(signer, "agua w chin tap") }
    for signer in [ana, bea, carla] { _ = team.publish(signer, "madre b chin tap") }
    expect team.release() == 1

    expect_refused(anonymous().get("/editions/1/entries?comunity=leon"), "comunity")
    expect_refused(anonymous().get("/editions/1/entries?differs_in=location"), "differs_in")
    expect_refused(anonymous().get("/editions/1/minimal-pairs?differs=location"), "differs")
    expect_refused(anonymous().get("/editions/1/inventory?community=managua"), "community")
    expect_refused(team.editor.get("/variants?reviews=approved"), "reviews")

    for name in ["community", "%63ommunity"] {
      expect anonymous().get("/editions/1/entries?{name}=leon").json_at("items") == "[]"
    }

    found = anonymous().get("/editions/1/entries?community=managua&limit=5")
    expect found.int_at("items.size") == 1 and found.text_at("items.0.gloss") == "madre"
  })
}

test "a repeated or blank filter is refused, and an empty one filters nothing" with scenarios {
  with_server(() => {
    _ = publish_three_signers()
    entries = "/editions/1/entries"
    expect_refused(anonymous().get("{entries}?community=leon&community=managua"), "community")
    expect_refused(anonymous().get("{entries}?comunity="), "comunity")
    two_unknown = anonymous().get("{entries}?foo=1&bar=2")
    expect_refused(two_unknown, "foo")
    expect not two_unknown.body.contains("bar")

    expect anonymous().get("{entries}?gloss=").text_at("items.0.gloss") == "agua"
    expect anonymous().get("{entries}?gloss=%20").status() == 400
    expect anonymous().get("/editions/1/pairs?handshape=&location=chin&movement=tap").status()
      == 400
  })
}

// These are every filter that some list takes, and some that none does. Nothing matches `zzz`, so a
// list that answers as it would have anyway has ignored it. This finds a new list by itself.
test "no list ignores anything in its query" with scenarios {
  names: List<Str> = [
    "gloss", "handshape", "location", "movement", "community", "age_group", "differs_in", "kind",
    "review", "limit", "Gloss", "gloss[]", "comunity", "región", "number", "id",
  ]
  with_server(() => {
    SixSigners { team, signers } = publish_six_signers()
    variant = team.record(signers[0], "agua y chin tap").variant
    admin = team.admin.get("/me").text_at("id")
    expect team.admin.put("/me/consent", "").status() == 204
    expect note_profile(team.editor, admin, "admin", "rivas", "1970s").status() == 204
    expect observe(team.editor, admin, "sol b chest tap").status() == 201

    var lists = 0, ignored = List<Text>()
    for (method, pattern) in served_routes() {
      form = if pattern.ends_with("/pairs") {
        "handshape=b&location=chin&movement=tap&"
      } else {
        ""
      }

      path = pattern.replace(":number", "1").replace(":signer", admin).replace(":id", variant)
      if method != "GET" { continue }
      plain = team.admin.get("{path}?{form}")
      expect plain.status() == 200
      if not plain.body.starts_with(`{"items":`) { continue }
      expect plain.int_at("items.size") > 0
      lists += 1

      for name in names {
        reply = team.admin.get("{path}?{form}{name.percent_encode()}=zzz")
        if reply.body == plain.body {
          ignored.push("{pattern}?{name}")
        } else if reply.status() != 200 {
          expect_refused(reply, name)
        }
      }

      // A name is refused even with no value, and ahead of a filter that it leaves missing.
      stray = team.admin.get("{path}?hand_shape")
      if stray.status() != 400 or not stray.contains("hand_shape") { ignored.push(pattern) }
    }

    expect lists >= 11 and ignored == []
  })
}
