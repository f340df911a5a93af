// Tests of the whole server, which find each route by themselves.
import server/access_test { Customer }
import server/request_search
import server/scenarios
import ./scenes { hire_team, log_in, merge_as, split_as, with_server }

// What the server keeps apart is one contributor's data from another's.
fn set_up_contributor(name: Str) -> Customer {
  team = hire_team(prefix: "{name}-")
  signer = team.enroll(name)
  tap = team.record(signer, "{name} w chin tap", note: "as {name} signs it")
  team.approve(tap)
  _ = merge_as(team.editor, tap.variant, team.record(signer, "{name} w chin circle").variant)
  _ = split_as(team.editor, tap.variant, "w chin circle")
  _ = team.release()
  spare = log_in(name)
  Customer {
    people: [signer.client],
    staff: [team.admin, team.editor, team.researcher],
    staff_only: ["/roles", "/signers/*", "/variants/*", "POST /editions"],
    refused: [(team.editor, "/roles"), (team.researcher, "POST /variants/* /editions")],
    leavers: [(spare, spare.new_request("POST", "/logout", ""))],
  }
}

test "each route keeps contributors apart" with scenarios {
  set_time_limit(5m)
  access_test.run(with_server, set_up_contributor, [:shared("GET /editions/*")])
}

// This sends thousands of generated requests, and fails if one breaks a rule in state.stet, causes
// a panic or gets a 500.
test "no sequence of requests breaks a rule" (seed: request_search.Seed) with scenarios {
  request_search.run(with_server, seed, set_up_contributor)
}
