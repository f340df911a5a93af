// Fills the built server at the lowest memory limit that README.md allows, and checks that the
// signer with the most examples can still log in and withdraw.
import /test/support/api { check }
import /test/support/live_server { Way, gloss_count }

fn withdraw_long_examples(way: Way, others_have: Int) {
  live_server.run_in("256M", server => {
    (ana, others) = (server.enroll("ana"), server.enroll_others(2))
    server.publish(:long, gloss => {
      if gloss < others_have { [ana.id, others[gloss % 2].id] } else { [ana.id] }
    })

    server.release()
    server.withdraw(ana, way)
    check(server.count_examples() == others_have, "just the others' examples are left")
    server.restart()
    check(server.count_examples() == others_have, "that outlasts a restart")
  })
}

fn withdraw_once_recording_stops(restarts: Bool) {
  live_server.run_in("256M", server => {
    (ana, others) = (server.enroll("ana"), server.enroll_others(60))
    server.publish(:short, _ => [ana.id])
    server.release()
    held = gloss_count + server.record_until_full(others, :short).size
    check(held >= 60_000, "there's room for 60,000 observations")

    if restarts { server.restart() }
    server.withdraw(ana)
    check(server.count_examples() == 0, "the edition is empty")
  })
}

fn main() {
  for way in Way.all { withdraw_long_examples(way, others_have: 5_000) }
  withdraw_long_examples(:own, others_have: 10_000)
  for restarts in [false, true] { withdraw_once_recording_stops(restarts) }
}
