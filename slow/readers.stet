// Has ten signers withdraw from 150,000 examples, while eight readers keep asking for a list that
// goes over them all.
import /test/support/api { status_of }
import /test/support/readers { while_reading }
import /test/support/live_server

fn withdraw_beside_readers_of(list: Str) {
  live_server.run_in("512M", server => {
    (ana, others) = (server.enroll("ana"), server.enroll_others(60))
    server.publish_with(ana, others, per_gloss: 14, :short)
    while_reading(server.reader, List.filled_by<Url>(8, _ => "/editions/1/{list}"), () => {
      for signer in others[..10] {
        api.check_status(status_of(signer.client, "DELETE", "/me/consent"), 204, "a withdrawal")
      }
    })
  })
}

fn main() {
  for list in ["inventory", "minimal-pairs"] { withdraw_beside_readers_of(list) }
}
