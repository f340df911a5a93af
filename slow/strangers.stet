// Has strangers repeat a request as often as they can, beside 120,000 observations. Everyone else
// has to be able to go on recording, reading and withdrawing.
import tasks
import /test/support/api { check, check_status, status_of }
import /test/support/live_server

fn repeat_with_new_keys(method: Str) {
  live_server.run_in("512M", server => {
    (ana, others) = (server.enroll("ana"), server.enroll_others(60))
    server.publish_with(ana, others, per_gloss: 11, :short)
    researcher = server.hire("researcher")

    tasks.each_index(12, at => {
      stranger = server.join("stranger{at}").client
      for sent in 0..100_000 {
        if status_of(stranger, method, "/me/consent", key: "key{sent}") != 204 { break }
      }
    })

    signer = server.enroll("newcomer")
    for _ in 0..2 {
      path: Url = "/signers/{signer.id}/observations"
      body = live_server.numbered_sign(0).observation(:short)
      status = status_of(researcher, "POST", path, body, key: "k")
      check_status(status, 201, "a recording")
    }

    check(api.count(signer.client, from => "/me/observations?from={from}") == 1, "it's saved once")
    check_status(status_of(server.reader, "GET", "/editions/1/inventory"), 200, "the inventory")
    server.withdraw(ana)
    check(server.count_examples() == 110_000, "just the others' examples are left")
  })
}

fn main() {
  for method in ["PUT", "DELETE"] { repeat_with_new_keys(method) }
}
