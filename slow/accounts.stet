// Has strangers at many addresses make all the accounts and sessions that they can, at the lowest
// memory limit. There still has to be room to record, log in and withdraw.
import tasks
import web
import /test/support/api { check, status_of }
import /test/support/live_server { credentials, gloss_count, lanes }

// With their sessions, this many would take half of the limit.
const too_many = 12_000

fn main() {
  live_server.run_in("256M", server => {
    (ana, others) = (server.enroll("ana"), server.enroll_others(60))
    server.publish(:short, _ => [ana.id])
    server.release()

    tasks.each_index(lanes, lane => {
      for at in lane..too_many by lanes {
        stranger = web.Client {
          ..server.reader,
          headers: [("x-forwarded-for", "8.8.{at / 256}.{at % 256}")],
        }

        status = status_of(stranger, "POST", "/join", credentials("stranger{at}"))
        if status == 507 { return }
        check(status == 200, "joining is accepted or gets 507, and not {status}")
        for _ in 0..20 {
          api.send(stranger, "POST", "/login", credentials("stranger{at}"))
        }
      }

      panic("expected that joining stops")
    })

    held = gloss_count + server.record_until_full(others, :short).size
    check(held >= 60_000, "there's room for 60,000 observations")
    server.withdraw(ana)
    check(server.count_examples() == 0, "the edition is empty")
  })
}
