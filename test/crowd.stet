// Has every signer log in and withdraw from a server that's full of the longest examples, and has a
// crowd of readers at every large list.
import ./support/api { check, longest }
import ./support/readers { while_reading }
import ./support/live_server

fn main() {
  live_server.run_in("256M", server => {
    (ana, others) = (server.enroll("ana"), server.enroll_others(20))
    server.publish_with(ana, others, per_gloss: 1, :long)
    _ = server.record_until_full(others, :long)
    (handshape, location, movement) = (longest("h0"), longest("l0"), longest("m0"))
    lists: List<Url> = [
      "/editions",
      "/editions/1/entries?limit=200",
      "/editions/1/pairs?handshape={handshape}&location={location}&movement={movement}",
      "/editions/1/minimal-pairs?limit=200",
      "/editions/1/inventory?limit=200",
      "/signers?limit=200",
      "/variants?limit=200",
    ]

    while_reading(server.staff, lists.flat_map(path => List.filled(16, path)), stalled: 200, () => {
      for signer in [ana] + others { server.withdraw(signer) }
      check(server.count_examples() == 0, "the edition is empty")
    })
  })
}
