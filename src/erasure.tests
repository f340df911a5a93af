import runtime
import tasks
import server/scenarios { anonymous, kill, set_disk_fault, start, wait }
import ./scenes { Signer, Team, hire_team, observe, review_as, with_server, withdraw_as }

// Erasing this many takes two batches.
const many = batch_size + 2

// Returns one example's id.
fn publish_many(team: Team, signer: Signer, count: Size = many) -> Text {
  recorded = List.filled_by(count, _ => team.record(signer, "agua w chin tap"))
  ids = recorded.map(each => each.id)
  expect review_as(team.editor, recorded[0].variant, "approved", ids).status() == 204
  expect team.release() == 1
  ids.max() else panic("there are many")
}

fn count_published() -> Int {
  entries = anonymous().get("/editions/1/entries")
  if entries.int_at("items.size") == 0 { return 0 }
  entries.int_at("items.0.isolated.0.examples.size")
}

// The short one is tried in many more orders.
test "a reader who races a withdrawal sees all of the examples or none" with scenarios {
  published = each(2, many)
  with_server(() => {
    team = hire_team()
    ann = team.enroll("ann")
    _ = publish_many(team, ann, published)
    (status, counts) = simulate(only: [], () => {
      tasks.all(
        () => ann.client.delete("/me/consent").status(),
        () => List.filled_by(3, _ => count_published()),
      )
    })

    expect status == 204 and counts.all(count => count == 0 or count == published)
  })
}

type Next =
  | read_edition
  | list_signers
  | record
  | withdraw_by_editor
  | withdraw_example
  | consent
  | restart

// The slow disk keeps the batches going while the next request arrives.
test "once a withdrawal is answered, every request finds it whole" with scenarios {
  next = each(Next.all)
  with_server(() => {
    team = hire_team()
    ann = team.enroll("ann")
    id = publish_many(team, ann)
    set_disk_fault(:slow(200ms))
    expect ann.client.delete("/me/consent").status() == 204
    match next {
      :read_edition => expect count_published() == 0
      :list_signers => expect team.researcher.get("/signers").json_at("items") == "[]"
      :record => expect observe(team.researcher, ann.id, "agua w chin tap").status() == 404
      :withdraw_by_editor => expect withdraw_as(team.editor, ann.id, "ann").status() == 404
      :withdraw_example => expect ann.client.delete("/me/observations/{id}").status() == 404
      :consent => {
        expect ann.client.put("/me/consent", "").status() == 204
        expect ann.client.get("/me").json_at("consented_at") != "null"
      }
      :restart => {
        kill()
        start([])
      }
    }

    expect count_published() == 0
  })
}

test "nothing is served until a withdrawal that the disk held up is finished" with scenarios {
  with_server(() => {
    team = hire_team()
    ann = team.enroll("ann")
    _ = publish_many(team, ann)
    set_disk_fault(:slow(200ms))
    expect ann.client.delete("/me/consent").status() == 204
    set_disk_fault(:error)
    expect anonymous().get("/editions/1/entries").status() == 503

    set_disk_fault(:ok)
    wait(2m)
    expect count_published() == 0
  })
}

// Data that was saved under a higher limit may take more than this server would have let it.
test "a withdrawal works when even the store is short of memory" with scenarios {
  by_editor = each(false, true)
  with_server(() => {
    team = hire_team()
    ann = team.enroll("ann")
    _ = publish_many(team, ann)
    runtime.simulate_memory_shortage(true)
    expect team.withdraw(ann, by_editor).status() == 204
    expect count_published() == 0
  })
}
