// Runs the built server with one signer's 10,000 observations and the longest texts, and corrects
// every gloss after each of ten editions. Each edition has to keep its spelling, and the signer has
// to be able to withdraw from them all.
import json
import ./support/api { check, count, longest, send }
import ./support/live_server

const glosses = 5
const editions = 10

fn spelling(gloss: Int, edition: Int) -> Text { longest("{gloss}-{edition}") }

fn main() {
  live_server.run(server => {
    (ana, reader) = (server.enroll("ana"), server.reader)
    variants = List.filled_by(glosses, gloss => {
      server.fill_gloss(ana, spelling(gloss, 1), _ => "w")[0].variant
    })

    for edition in 1..=editions {
      server.release()
      for gloss, variant in variants {
        body = json.object().put("gloss", spelling(gloss, edition + 1)).finish()
        send(server.staff, "PUT", "/variants/{variant}/gloss", body)
      }
    }

    for edition in 1..=editions {
      gloss = spelling(0, edition)
      found = count(reader, from => "/editions/{edition}/entries?gloss={gloss}&from={from}")
      check(found == 1, "each edition keeps its spelling")
    }

    check(server.count_entries(1) == glosses, "each is listed once")
    server.withdraw(ana)
    check(server.count_entries(1) == 0, "the examples are gone")
  })
}
