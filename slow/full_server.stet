// Fills the built server at the lowest memory limit that README.md allows, and checks that the
// signer with the most examples can still log in and withdraw.
import /test/support/api { check }
import /test/support/study { Way, gloss_count }

fn withdraw_long_examples(way: Way, others_have: Int) {
  study.run("256M", trial => {
    (ana, others) = (trial.enroll("ana"), trial.enroll_others(2))
    trial.publish(:long, gloss => {
      if gloss < others_have { [ana.id, others[gloss % 2].id] } else { [ana.id] }
    })

    trial.release()
    trial.withdraw(ana, way)
    check(trial.count_examples() == others_have, "just the others' examples are left")
    trial.restart()
    check(trial.count_examples() == others_have, "that outlasts a restart")
  })
}

fn withdraw_once_recording_stops(restarts: Bool) {
  study.run("256M", trial => {
    (ana, others) = (trial.enroll("ana"), trial.enroll_others(60))
    trial.publish(:short, _ => [ana.id])
    trial.release()
    held = gloss_count + trial.record_until_full(others, :short).size
    check(held >= 60_000, "there's room for 60,000 observations")

    if restarts { trial.restart() }
    trial.withdraw(ana)
    check(trial.count_examples() == 0, "the edition is empty")
  })
}

fn main() {
  for way in Way.all { withdraw_long_examples(way, others_have: 5_000) }
  withdraw_long_examples(:own, others_have: 10_000)
  for restarts in [false, true] { withdraw_once_recording_stops(restarts) }
}
