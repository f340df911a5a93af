// Readers who keep the built server busy. Each may be kept waiting or get 503, and nothing worse.
import tasks
import web
import ./api { check, status_of }

shared type Progress { is_done: Bool = false }
shared port Run = Progress { finish, has_finished }

fn Progress.finish(edit self) { @is_done = true }
fn Progress.has_finished(self) -> Bool { @is_done }

// Each reader asks for their path in a loop, until `work` ends. The stalled ones ask once.
pub fn while_reading<E>(client: web.Client, paths: [Url], stalled: Size = 0, work: fn() fails E) {
  with Run = Progress {} {
    (_, answered, _) = tasks.all(
      () => {
        _ = tasks.sleep(1s)
        work()
        Run.finish()
      },
      () => tasks.map(paths, path => read_in_a_loop(client, path)).sum(),
      () => tasks.each_index(stalled, _ => hold_a_page(client)),
    )
    check(answered > 0, "some readers are answered")
  }
}

// Returns how many of the requests got 200.
fn read_in_a_loop(client: web.Client, path: Url) -> Int {
  var answered = 0
  while not Run.has_finished() and tasks.may_wait() {
    status = status_of(client, "GET", path)
    check(status is 200 | 503, "a reader gets 200 or 503, and not {status}")
    if status == 200 { answered += 1 }
  }

  answered
}

// Asks for a large page, and never reads it.
fn hold_a_page(client: web.Client) {
  _call = client.open("/editions/1/entries?limit=200", web.Request {}) catch _ { return }
  while not Run.has_finished() and tasks.may_wait() { _ = tasks.sleep(100ms) }
}
