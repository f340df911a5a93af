// Whatever the server has accepted, everyone can still log in and withdraw. This has staff add data
// in each way that they can, until they're refused, and then has all the signers withdraw at once.
import json
import tasks
import ./support/api { approval, check, longest, status_of }
import ./support/live_server { Length, lanes }

// Sends up to `count` requests, and stops once the server is full.
fn send_until_full<E: Copy>(count: Int, send: concurrent fn(Int) -> Int fails E) {
  tasks.each_index(lanes, lane => {
    for at in lane..count by lanes {
      status = send(at)
      if status == 507 { return }
      check(status is 201 | 204, "a write is accepted or gets 507, and not {status}")
    }
  })
}

fn fill_and_withdraw(length: Length) {
  live_server.run_in("256M", server => {
    (ana, others) = (server.enroll("ana"), server.enroll_others(60))
    server.publish(length, _ => [ana.id])
    recorded = server.record_until_full(others, length)

    // An observation takes more room once it's approved, and again with each old spelling.
    send_until_full(recorded.size, at => {
      path: Url = "/variants/{recorded[at].variant}/review"
      status_of(server.staff, "POST", path, approval([recorded[at].id]))
    })

    _ = status_of(server.staff, "POST", "/editions", `{"title":"Full"}`)
    send_until_full(recorded.size, at => {
      variant = recorded[at].variant
      body = json.object().put("gloss", longest(variant)).finish()
      status_of(server.staff, "PUT", "/variants/{variant}/gloss", body)
    })

    // Each idempotency key is stored, even for a write that changes nothing.
    send_until_full(100_000, at => {
      status_of(server.staff, "PUT", "/signers/{ana.id}", ana.profile(), key: "key{at}")
    })

    everyone = [ana] + others
    tasks.each_index(everyone.size, at => server.withdraw(everyone[at]))
    for review in ["pending", "approved"] {
      left = api.count(server.staff, from => "/variants?review={review}&from={from}")
      check(left == 0, "no observation is left")
    }
  })
}

fn main() {
  for length in Length.all { fill_and_withdraw(length) }
}
