// Has signers withdraw from the built server while readers keep it busy. Every withdrawal has to
// work, and a reader may only be kept waiting or get 503.
import tasks
import web
import ./support/api { check, longest, status_of }
import ./support/study

shared type Progress { is_done: Bool = false }
shared port Run = Progress { finish, has_finished }

fn Progress.finish(edit self) { @is_done = true }
fn Progress.has_finished(self) -> Bool { @is_done }

// Each reader asks for their path in a loop, until `work` ends. The stalled ones ask once.
fn while_reading<E>(client: web.Client, paths: [Url], stalled: Size = 0, work: fn() fails E) {
  with Run = Progress {} {
    (_, answered, _) = tasks.all(
      () => {
        _ = tasks.sleep(1s)
        work()
        Run.finish()
      },
      () => tasks.map(paths, path => read_in_a_loop(client, path)).sum(),
      () => tasks.each_index(stalled, _ => hold_a_page(client)),
    )
    check(answered > 0, "some readers are answered")
  }
}

// Returns how many of the requests got 200.
fn read_in_a_loop(client: web.Client, path: Url) -> Int {
  var answered = 0
  while not Run.has_finished() and tasks.may_wait() {
    status = status_of(client, "GET", path)
    check(status is 200 | 503, "a reader gets 200 or 503, and not {status}")
    if status == 200 { answered += 1 }
  }

  answered
}

fn withdraw_beside_readers_of(list: Str) {
  study.run("512M", trial => {
    (ana, others) = (trial.enroll("ana"), trial.enroll_others(60))
    trial.publish_with(ana, others, per_gloss: 14, :short)
    while_reading(trial.reader, List.filled_by<Url>(8, _ => "/editions/1/{list}"), () => {
      for signer in others[..10] {
        api.check_status(status_of(signer.client, "DELETE", "/me/consent"), 204, "a withdrawal")
      }
    })
  })
}

// Asks for a large page, and never reads it.
fn hold_a_page(client: web.Client) {
  _call = client.open("/editions/1/entries?limit=200", web.Request {}) catch _ { return }
  while not Run.has_finished() and tasks.may_wait() { _ = tasks.sleep(100ms) }
}

// The server is full of the longest examples, and has a crowd at every list.
fn withdraw_beside_readers_of_everything() {
  study.run("256M", trial => {
    (ana, others) = (trial.enroll("ana"), trial.enroll_others(20))
    trial.publish_with(ana, others, per_gloss: 1, :long)
    _ = trial.record_until_full(others, :long)
    (handshape, location, movement) = (longest("h0"), longest("l0"), longest("m0"))
    lists: List<Url> = [
      "/editions",
      "/editions/1/entries?limit=200",
      "/editions/1/pairs?handshape={handshape}&location={location}&movement={movement}",
      "/editions/1/minimal-pairs?limit=200",
      "/editions/1/inventory?limit=200",
      "/signers?limit=200",
      "/variants?limit=200",
    ]

    while_reading(trial.staff, lists.flat_map(path => List.filled(16, path)), stalled: 200, () => {
      for signer in [ana] + others { trial.withdraw(signer) }
      check(trial.count_examples() == 0, "the edition is empty")
    })
  })
}

fn main() {
  for list in ["inventory", "minimal-pairs"] { withdraw_beside_readers_of(list) }
  withdraw_beside_readers_of_everything()
}
