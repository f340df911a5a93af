import json
import runtime
import server/scenarios { anonymous, as_user, fill_in_path, served_routes, stored_rows, wait }
import ./scenes { hire_team, set_role, sign_up, with_server }

// Joins, logs in and sends one request, each with a new idempotency key.
fn send_with_new_keys(name: Str, method: Str, path: Str, round: Int) {
  credentials = json.object().put("name", name).put("password", "{name} password").finish()
  _ = anonymous().with_header("idempotency-key", "join{round}").post("/join", credentials)
  login = anonymous().with_header("idempotency-key", "login{round}").post("/login", credentials)
  _ = as_user(name)
    .with_login(login)
    .with_header("idempotency-key", "key{round}")
    .call(method, path, "")
}

// This finds a new route by itself. The first rounds use up the 20 sessions that an account may
// have.
test "no request makes the store grow, however often a contributor repeats it" with scenarios {
  set_time_limit(120s)
  with_server(() => {
    var round = 0, growing = List<Text>()
    for (method, pattern) in served_routes() {
      var sizes = List<Int>()
      for rounds in [20, 2] {
        for _ in 0..rounds {
          round += 1
          send_with_new_keys("ann", method, fill_in_path(pattern, ["1"])[0], round)
        }

        wait(1m)
        sizes.push(stored_rows().size)
      }

      if sizes[1] > sizes[0] { growing.push("{method} {pattern}") }
    }

    expect round > 0 and growing == []
  })
}

// A withdrawal is never refused, so its keys could otherwise fill what's kept in reserve.
test "once memory is full, a researcher's withdrawals work and store nothing" with scenarios {
  with_server(() => {
    team = hire_team()
    runtime.simulate_memory_shortage(true)
    before = stored_rows().size
    expect team.researcher.with_header("idempotency-key", "k").delete("/me/consent").status() == 204
    expect stored_rows().size == before
  })
}

test "a contributor's idempotency key is ignored, and a researcher's is kept" with scenarios {
  is_staff = each(false, true)
  with_server(() => {
    team = hire_team()
    member = if is_staff { team.researcher } else { sign_up("ann") }
    retrying = member.with_header("idempotency-key", "k")
    for _ in 0..2 {
      expect member.put("/me/consent", "").status() == 204
      expect retrying.delete("/me/consent").status() == 204
    }

    expect (member.get("/me").json_at("consented_at") != "null") == is_staff
  })
}

// A repeat finds the example gone, so it gets 204 only if its key was kept.
test "once memory is full, only a removal for someone else keeps its key" with scenarios {
  (is_own, is_full) = (each(false, true), each(false, true))
  with_server(() => {
    team = hire_team()
    ann = team.enroll("ann")
    expect set_role(team.admin, "ann", "editor").status() == 204
    id = team.record(ann, "agua w chin tap").id
    (by, owner) = if is_own { (ann.client, "me") } else { (team.editor, "signers/{ann.id}") }
    retrying = by.with_header("idempotency-key", "k")

    runtime.simulate_memory_shortage(is_full)
    statuses = List.filled_by(2, _ => retrying.delete("/{owner}/observations/{id}").status())
    expect statuses == if is_own and is_full { [204, 404] } else { [204, 204] }
  })
}
