import server/scenarios { anonymous }
import ./scenes { hire_team, with_server }

fn expect_refused(reply: scenarios.Reply, name: Str) {
  expect reply.status() == 400 and reply.text_at("message").contains(name)
}

test "a misspelt filter is refused by name" with scenarios {
  with_server(() => {
    team = hire_team()
    (ana, bea, carla) = (team.enroll("ana"), team.enroll("bea"), team.enroll("carla"))
    for signer in [ana, bea] { _ = team.publish(signer, "agua w chin tap") }
    for signer in [ana, bea, carla] { _ = team.publish(signer, "madre b chin tap") }
    expect team.release() == 1

    expect_refused(anonymous().get("/editions/1/entries?comunity=leon"), "comunity")
    expect_refused(anonymous().get("/editions/1/entries?differs_in=location"), "differs_in")
    expect_refused(anonymous().get("/editions/1/minimal-pairs?differs=location"), "differs")
    expect_refused(anonymous().get("/editions/1/inventory?community=managua"), "community")
    expect_refused(team.editor.get("/variants?reviews=approved"), "reviews")

    expect anonymous().get("/editions/1/entries?community=leon").json_at("items") == "[]"
    found = anonymous().get("/editions/1/entries?community=managua&limit=5")
    expect found.int_at("items.size") == 1 and found.text_at("items.0.gloss") == "madre"
  })
}
