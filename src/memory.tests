import server/scenarios
import ./scenes { hire_team, observe, with_server }

test "a full server refuses a recording, but answers a repeat of one that it took" with scenarios {
  with_server(() => {
    team = hire_team()
    ann = team.enroll("ann")
    retrying = team.researcher.with_header("idempotency-key", "k")
    first = observe(retrying, ann.id, "agua w chin tap")

    runtime.simulate_memory_shortage(true)
    refused = observe(team.admin, ann.id, "agua w chin tap")
    expect refused.status() == 507 and refused.text_at("error") == "memory"
    expect observe(retrying, ann.id, "agua w chin tap").body == first.body
    expect ann.client.get("/me/observations").int_at("items.size") == 1
  })
}
