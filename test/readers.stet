// Has signers withdraw from the built server while readers keep it busy. Every withdrawal has to
// work, and a reader may only be kept waiting or get 503.
import tasks
import web
import ./support/api { check, status_of }
import ./support/study

shared type Progress { is_done: Bool = false }
shared port Run = Progress { finish, has_finished }

fn Progress.finish(edit self) { @is_done = true }
fn Progress.has_finished(self) -> Bool { @is_done }

// Each reader asks for their path in a loop, until `work` ends.
fn while_reading<E>(client: web.Client, paths: [Url], work: fn() fails E) {
  with Run = Progress {} {
    (_, answered) = tasks.all(
      () => {
        _ = tasks.sleep(1s)
        work()
        Run.finish()
      },
      () => tasks.map(paths, path => read_in_a_loop(client, path)).sum(),
    )
    check(answered > 0, "some readers are answered")
  }
}

// Returns how many of the requests got 200.
fn read_in_a_loop(client: web.Client, path: Url) -> Int {
  var answered = 0
  while not Run.has_finished() and tasks.may_wait() {
    status = status_of(client, "GET", path)
    check(status is 200 | 503, "a reader gets 200 or 503, and not {status}")
    if status == 200 { answered += 1 }
  }

  answered
}

fn withdraw_beside_readers_of(list: Str) {
  study.run("512M", trial => {
    (ana, others) = (trial.enroll("ana"), trial.enroll_others(60))
    trial.publish_with(ana, others, per_gloss: 14, :short)
    while_reading(trial.reader, List.filled_by<Url>(8, _ => "/editions/1/{list}"), () => {
      for signer in others[..10] {
        api.check_status(status_of(signer.client, "DELETE", "/me/consent"), 204, "a withdrawal")
      }
    })
  })
}

fn main() {
  for list in ["inventory", "minimal-pairs"] { withdraw_beside_readers_of(list) }
}
