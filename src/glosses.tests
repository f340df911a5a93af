import tasks
import server/scenarios { Reply, anonymous, kill, start }
import ./observations { Observation }
import ./scenes {
  Recorded, Signer, Team, correct_as, hire_team, merge_as, observe, review_as, split_as,
  with_server,
}
import ./signs { Form }

// `v` is the misspelt variant, where only dora's example is pending. `chest` is bea's other sign of
// agau, and `spelt_well` is dora's of agua.
data Typo { team: Team, ana: Signer, v: Text, pending: Text, chest: Text, spelt_well: Text }

fn record_typo() -> Typo {
  team = hire_team()
  (ana, bea, carla) = (team.enroll("ana"), team.enroll("bea"), team.enroll("carla"))
  dora = team.enroll("dora")
  slow = team.record(ana, "agau w chin tap", note: "slow")
  team.approve(slow)
  for signer in [bea, carla] { _ = team.publish(signer, "agau w chin tap") }
  for signer in [ana, bea, carla] { _ = team.publish(signer, "madre b chin tap") }
  Typo {
    team,
    ana,
    v: slow.variant,
    pending: team.record(dora, "agau w chin tap").id,
    chest: team.publish(bea, "agau s chest circle").variant,
    spelt_well: team.publish(dora, "agua v chin tap").variant,
  }
}

fn Typo.correct(self) { expect correct_as(@team.editor, @v, "agua").status() == 204 }

fn Typo.variant(self) -> Reply { @team.researcher.get("/variants/{@v}") }

fn Typo.queue(self, gloss: Str, review: Str = "pending") -> Text {
  @team.researcher.get("/variants?gloss={gloss}&review={review}").json_at("items")
}

test "a correction changes the gloss and nothing else, and outlasts a restart" with scenarios {
  with_server(() => {
    typo = record_typo()
    (variant, own) = (typo.variant(), typo.ana.client.get("/me/observations").body)
    expect variant.int_at("observations.size") == 4
      and own.contains("agau")
      and own.contains("slow")

    for step in 0..3 {
      if step == 1 {
        kill()
        start([])
      } else {
        expect correct_as(typo.team.editor, typo.v, " AGUA ").status() == 204
      }

      expect typo.variant().body == variant.body.replace("agau", "agua")
      expect typo.queue("agua") == `[{"id":"` + typo.v + `","gloss":"agua","observations":1}]`
      expect typo.queue("agau") == "[]"
      expect typo.ana.client.get("/me/observations").body == own.replace("agau", "agua")
    }
  })
}

test "a correction goes into the next edition" with scenarios {
  with_server(() => {
    typo = record_typo()
    typo.correct()
    expect typo.team.release() == 1

    agua = anonymous().get("/editions/1/entries?gloss=agua")
    expect agua.int_at("items.0.established.size") == 1
      and agua.int_at("items.0.isolated.size") == 1
    expect agua.text_at("items.0.established.0.id") == typo.v
    expect agua.int_at("items.0.established.0.signers") == 3
    expect agua.json_at("items.0.established.0.communities") == `["managua"]`
    expect agua.json_at("items.0.established.0.age_groups") == `["1980s"]`
    expect agua.text_at("items.0.isolated.0.id") == typo.spelt_well

    agau = anonymous().get("/editions/1/entries?gloss=agau")
    expect agau.int_at("items.0.established.size") == 0
      and agau.int_at("items.0.isolated.size") == 1
    expect agau.text_at("items.0.isolated.0.id") == typo.chest

    found = anonymous().get("/editions/1/entries?handshape=w")
    expect found.int_at("items.size") == 1 and found.text_at("items.0.gloss") == "agua"

    pairs = anonymous().get("/editions/1/minimal-pairs")
    expect pairs.int_at("items.size") == 1 and pairs.text_at("items.0.differs_in") == "handshape"
    expect pairs.text_at("items.0.a.gloss") == "agua"
      and pairs.text_at("items.0.b.gloss") == "madre"
    expect pairs.json_at("items.0.a.form") == `{"handshape":"w","location":"chin","movement":"tap"}`
  })
}

test "a corrected variant can be merged with those of its new gloss" with scenarios {
  with_server(() => {
    typo = record_typo()
    typo.correct()
    similar = typo.team.researcher.get("/variants/{typo.v}/similar")
    expect similar.int_at("items.size") == 1
      and similar.text_at("items.0.variant") == typo.spelt_well
    expect similar.text_at("items.0.form.handshape") == "v"
    expect similar.text_at("items.0.differs_in") == "handshape"

    expect merge_as(typo.team.editor, typo.v, typo.chest).status() == 409
    expect merge_as(typo.team.editor, typo.v, typo.spelt_well).status() == 204
    expect typo.variant().int_at("observations.size") == 5 and typo.variant().int_at("signers") == 4
  })
}

test "the old spelling isn't remembered for later recordings" with scenarios {
  is_released = each(false, true)
  with_server(() => {
    typo = record_typo()
    if is_released { _ = typo.team.release() }
    typo.correct()
    expect typo.team.record(typo.ana, "agua w chin tap").variant == typo.v

    again = typo.team.record(typo.ana, "agau w chin tap").variant
    shown = typo.team.researcher.get("/variants/{again}")
    expect shown.text_at("gloss") == "agau" and shown.int_at("observations.size") == 1

    // Nor is the corrected variant suggested for a merge with its old gloss.
    near = typo.team.record(typo.ana, "agau y chin tap").variant
    similar = typo.team.researcher.get("/variants/{near}/similar")
    expect similar.int_at("items.size") == 1 and similar.text_at("items.0.variant") == again
  })
}

test "a correction covers every form and every review" with scenarios {
  with_server(() => {
    typo = record_typo()
    expect merge_as(typo.team.editor, typo.v, typo.chest).status() == 204
    expect review_as(typo.team.editor, typo.v, "rejected", [typo.pending]).status() == 204
    before = typo.variant()
    expect before.int_at("observations.size") == 5 and before.body.count("rejected") == 1

    expect correct_as(typo.team.admin, typo.v, "agua").status() == 204
    expect typo.variant().body == before.body.replace("agau", "agua")
    expect typo.queue("agua", "approved").contains(typo.v + `","gloss":"agua","observations":4`)
    expect typo.queue("agua", "rejected").contains(typo.v + `","gloss":"agua","observations":1`)
    for review in ["pending", "approved", "rejected"] { expect typo.queue("agau", review) == "[]" }
  })
}

test "a correction needs an editor, a gloss and a variant" with scenarios {
  with_server(() => {
    typo = record_typo()
    expect correct_as(typo.team.researcher, typo.v, "agua").status() == 403
    expect correct_as(typo.ana.client, typo.v, "agua").status() == 403
    expect correct_as(anonymous(), typo.v, "agua").status() == 401
    for gloss in [" ", "a".repeat(121)] {
      expect correct_as(typo.team.editor, typo.v, gloss).status() == 400
    }

    expect typo.team.editor.put("/variants/{typo.v}/gloss", `{}`).status() == 400
    expect correct_as(typo.team.editor, "missing", "agua").status() == 404
    expect typo.variant().text_at("gloss") == "agau"
  })
}

// ## Where a correction meets the older rules

fn read_edition(number: Int) -> List<Text> {
  queries = [
    "entries",
    "entries?gloss=agau",
    "entries?gloss=agua",
    "entries?handshape=w&limit=1",
    "pairs?handshape=b&location=chin&movement=tap",
    "minimal-pairs",
    "minimal-pairs?gloss=agau",
    "inventory",
  ]

  queries.map(query => anonymous().get("/editions/{number}/{query}").body)
}

test "a released edition keeps its spelling, and a withdrawal still reaches it" with scenarios {
  with_server(() => {
    typo = record_typo()
    first = read_edition(typo.team.release())
    typo.correct()
    expect read_edition(1) == first

    second = read_edition(typo.team.release())
    expect correct_as(typo.team.editor, typo.v, "zumo").status() == 204
    kill()
    start([])
    expect read_edition(1) == first and read_edition(2) == second
    expect first[1].contains("slow") and second[2].contains("slow")

    expect typo.ana.client.delete("/me/consent").status() == 204
    expect not (read_edition(1) + read_edition(2)).any(body => body.contains("slow"))
  })
}

test "a correction is refused whole if the new gloss has one of its forms" with scenarios {
  (form, review) = (each("w chin tap", "s chest circle"), each("pending", "approved", "rejected"))
  with_server(() => {
    typo = record_typo()
    editor = typo.team.editor
    expect merge_as(editor, typo.v, typo.chest).status() == 204
    twin = typo.team.record(typo.ana, "agua {form}")
    expect review_as(editor, twin.variant, review, [twin.id]).status() == 204

    before = typo.variant().body
    refused = correct_as(editor, typo.v, "agua")
    expect refused.status() == 409 and refused.text_at("error") == "sign_exists"
    expect typo.variant().body == before
    expect editor.get("/variants/{twin.variant}").int_at("observations.size") == 1

    // The other form can still be corrected.
    expect split_as(editor, typo.v, form).status() == 201
    typo.correct()
  })
}

// Adds a variant whose id is its handshape.
fn fill(edit state: State, gloss: Term, handshape: Term, count: Int) {
  sign = Sign { gloss, form: Form { handshape, location: "chin", movement: "tap" } }
  for at in 0..count {
    observation = Observation(sign, "", Moment.epoch(), handshape)
    state.observations.insert(("ana", "{handshape}{at}"), observation)
  }
}

test "a correction keeps to the quota of a gloss, and frees room in the old one" {
  var state = State {}
  fill(edit state, "agua", "v", 1_998)
  fill(edit state, "agau", "w", 2)
  fill(edit state, "agau", "s", 3)
  expect correct(edit state, "s", "agua") fails error.Error { status: 409, .. }
  expect correct(edit state, "w", "agua") succeeds
  expect recording.check_gloss_room(state, "agau", added: 1_997) succeeds

  // The gloss is full now, but this adds nothing to it.
  before = state.observations.all().to_list()
  expect correct(edit state, "w", "agua") succeeds
  expect state.observations.all().to_list() == before
}

// ## Races and failures

test "a correction that races a recording, a release and a withdrawal is whole" with scenarios {
  with_server(() => {
    typo = record_typo()
    (team, eva) = (typo.team, typo.team.enroll("eva"))
    gloss = each("agau", "agua")
    replies = simulate(only: [], () => tasks.map_index(4, task => match task {
      0 => correct_as(team.editor, typo.v, "agua")
      1 => observe(team.researcher, eva.id, "{gloss} w chin tap")
      2 => team.admin.post("/editions", `{"title":"First"}`)
      else => typo.ana.client.delete("/me/consent")
    }))

    expect replies[1].status() == 201 and replies[2].status() == 201 and replies[3].status() == 204

    // If Eva's agua came first, it's another variant of that sign. If her agau came second, it's
    // new.
    has_joined = replies[1].text_at("variant") == typo.v
    is_refused = gloss == "agua" and not has_joined
    expect replies[0].status() == if is_refused { 409 } else { 204 }
    expect typo.variant().text_at("gloss") == if is_refused { "agau" } else { "agua" }
    expect typo.variant().int_at("observations.size") == if has_joined { 4 } else { 3 }
    expect eva.client.get("/me/observations").text_at("items.0.gloss")
      == if has_joined { "agua" } else { gloss }

    published = anonymous().get("/editions/1/entries?handshape=w")
    expect published.int_at("items.size") == 1
      and published.int_at("items.0.isolated.0.signers") == 2
  })
}

test "two variants of one form that are given one gloss at once don't both get it" with scenarios {
  with_server(() => {
    team = hire_team()
    ann = team.enroll("ann")
    variants = ["agau", "auga"].map(gloss => team.record(ann, "{gloss} w chin tap").variant)
    statuses = simulate(only: [], () => {
      tasks.map_index(2, at => correct_as(team.editor, variants[at], "agua").status())
    })

    expect statuses.sorted() == [204, 409]
  })
}

// This runs many times, with a crash, a power loss, a full disk or a failed sync at each write.
test "whatever fails, a correction is whole, and one that was acknowledged stays" with scenarios {
  with_server(() => {
    team = hire_team()
    ann = team.enroll("ann")
    variant = team.publish(ann, "agau w chin tap").variant
    _ = team.record(ann, "agau w chin tap")
    first = read_edition(team.release())
    before = ann.client.get("/me/observations").body
    reply = simulate(() => correct_as(team.editor, variant, "agua"))

    after = ann.client.get("/me/observations").body
    expect after == before.replace("agau", "agua")
      or (after == before and reply.end is not :status(204))
    expect read_edition(1) == first
  })
}
