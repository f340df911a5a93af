import tasks
import server/scenarios { Reply, anonymous, kill, start }
import ./scenes {
  Recorded, Signer, Team, correct_as, fill, hire_team, merge_as, observe, review_as, split_as,
  with_server,
}

// `v` is the misspelt variant, where only dora's example is pending. `chest` is bea's other sign of
// agau, and `spelt_well` is dora's of agua.
data Typo { team: Team, ana: Signer, v: Text, pending: Text, chest: Text, spelt_well: Text }

fn record_typo() -> Typo {
  team = hire_team()
  (ana, bea, carla) = (team.enroll("ana"), team.enroll("bea"), team.enroll("carla"))
  dora = team.enroll("dora")
  slow = team.record(ana, "agau w chin tap", note: "slow")
  team.approve(slow)
  for signer in [bea, carla] { _ = team.publish(signer, "agau w chin tap") }
  for signer in [ana, bea, carla] { _ = team.publish(signer, "madre b chin tap") }
  Typo {
    team,
    ana,
    v: slow.variant,
    pending: team.record(dora, "agau w chin tap").id,
    chest: team.publish(bea, "agau s chest circle").variant,
    spelt_well: team.publish(dora, "agua v chin tap").variant,
  }
}

fn Typo.correct(self) { expect correct_as(@team.editor, @v, "agua").status() == 204 }

fn Typo.variant(self) -> Reply { @team.researcher.get("/variants/{@v}") }

fn Typo.queue(self, gloss: Str, review: Str = "pending") -> Text {
  @team.researcher.get("/variants?gloss={gloss}&review={review}").json_at("items")
}

test "a correction changes the gloss and nothing else, and outlasts a restart" with scenarios {
  with_server(() => {
    typo = record_typo()
    (variant, own) = (typo.variant(), typo.ana.client.get("/me/observations").body)
    expect variant.int_at("observations.size") == 4
      and own.contains("agau")
      and own.contains("slow")

    for step in 0..3 {
      if step == 1 {
        kill()
        start([])
      } else {
        expect correct_as(typo.team.editor, typo.v, " AGUA ").status() == 204
      }

      expect typo.variant().body == variant.body.replace("agau", "agua")
      expect typo.queue("agua") == `[{"id":"` + typo.v + `","gloss":"agua","observations":1}]`
      expect typo.queue("agau") == "[]"
      expect typo.ana.client.get("/me/observations").body == own.replace("agau", "agua")
    }
  })
}

test "a correction goes into the next edition" with scenarios {
  with_server(() => {
    typo = record_typo()
    typo.correct()
    expect typo.team.release() == 1

    agua = anonymous().get("/editions/1/entries?gloss=agua")
    expect agua.int_at("items.0.established.size") == 1
      and agua.int_at("items.0.isolated.size") == 1
    expect agua.text_at("items.0.established.0.id") == typo.v
    expect agua.int_at("items.0.established.0.signers") == 3
    expect agua.json_at("items.0.established.0.communities") == `["managua"]`
    expect agua.json_at("items.0.established.0.age_groups") == `["1980s"]`
    expect agua.text_at("items.0.isolated.0.id") == typo.spelt_well

    agau = anonymous().get("/editions/1/entries?gloss=agau")
    expect agau.int_at("items.0.established.size") == 0
      and agau.int_at("items.0.isolated.size") == 1
    expect agau.text_at("items.0.isolated.0.id") == typo.chest

    found = anonymous().get("/editions/1/entries?handshape=w")
    expect found.int_at("items.size") == 1 and found.text_at("items.0.gloss") == "agua"

    pairs = anonymous().get("/editions/1/minimal-pairs")
    expect pairs.int_at("items.size") == 1 and pairs.text_at("items.0.differs_in") == "handshape"
    expect pairs.text_at("items.0.a.gloss") == "agua"
      and pairs.text_at("items.0.b.gloss") == "madre"
    expect pairs.json_at("items.0.a.form") == `{"handshape":"w","location":"chin","movement":"tap"}`
  })
}

test "a corrected variant can be merged with those of its new gloss" with scenarios {
  with_server(() => {
    typo = record_typo()
    typo.correct()
    similar = typo.team.researcher.get("/variants/{typo.v}/similar")
    expect similar.int_at("items.size") == 1
      and similar.text_at("items.0.variant") == typo.spelt_well
    expect similar.text_at("items.0.form.handshape") == "v"
    expect similar.text_at("items.0.differs_in") == "handshape"

    expect merge_as(typo.team.editor, typo.v, typo.chest).status() == 409
    expect merge_as(typo.team.editor, typo.v, typo.spelt_well).status() == 204
    expect typo.variant().int_at("observations.size") == 5 and typo.variant().int_at("signers") == 4
  })
}

test "the old spelling isn't remembered for later recordings" with scenarios {
  is_released = each(false, true)
  with_server(() => {
    typo = record_typo()
    if is_released { _ = typo.team.release() }
    typo.correct()
    expect typo.team.record(typo.ana, "agua w chin tap").variant == typo.v

    again = typo.team.record(typo.ana, "agau w chin tap").variant
    shown = typo.team.researcher.get("/variants/{again}")
    expect shown.text_at("gloss") == "agau" and shown.int_at("observations.size") == 1

    // Nor is the corrected variant suggested for a merge with its old gloss.
    near = typo.team.record(typo.ana, "agau y chin tap").variant
    similar = typo.team.researcher.get("/variants/{near}/similar")
    expect similar.int_at("items.size") == 1 and similar.text_at("items.0.variant") == again
  })
}

test "a correction covers every form and every review" with scenarios {
  with_server(() => {
    typo = record_typo()
    expect merge_as(typo.team.editor, typo.v, typo.chest).status() == 204
    expect review_as(typo.team.editor, typo.v, "rejected", [typo.pending]).status() == 204
    before = typo.variant()
    expect before.int_at("observations.size") == 5 and before.body.count("rejected") == 1

    expect correct_as(typo.team.admin, typo.v, "agua").status() == 204
    expect typo.variant().body == before.body.replace("agau", "agua")
    expect typo.queue("agua", "approved").contains(typo.v + `","gloss":"agua","observations":4`)
    expect typo.queue("agua", "rejected").contains(typo.v + `","gloss":"agua","observations":1`)
    for review in ["pending", "approved", "rejected"] { expect typo.queue("agau", review) == "[]" }
  })
}

test "a correction needs an editor, a gloss and a variant" with scenarios {
  with_server(() => {
    typo = record_typo()
    expect correct_as(typo.team.researcher, typo.v, "agua").status() == 403
    expect correct_as(typo.ana.client, typo.v, "agua").status() == 403
    expect correct_as(anonymous(), typo.v, "agua").status() == 401
    for gloss in [" ", "a".repeat(121)] {
      expect correct_as(typo.team.editor, typo.v, gloss).status() == 400
    }

    expect typo.team.editor.put("/variants/{typo.v}/gloss", `{}`).status() == 400
    expect correct_as(typo.team.editor, "missing", "agua").status() == 404
    expect typo.variant().text_at("gloss") == "agau"
  })
}

// ## Where a correction meets the older rules

fn read_edition(number: Int) -> List<Text> {
  queries = [
    "entries",
    "entries?gloss=agau",
    "entries?gloss=agua",
    "entries?handshape=w&limit=1",
    "pairs?handshape=b&location=chin&movement=tap",
    "minimal-pairs",
    "minimal-pairs?gloss=agau",
    "inventory",
  ]

  queries.map(query => anonymous().get("/editions/{number}/{query}").body)
}

test "a released edition keeps its spelling, and a withdrawal still reaches it" with scenarios {
  with_server(() => {
    typo = record_typo()
    first = read_edition(typo.team.release())
    typo.correct()
    expect read_edition(1) == first

    second = read_edition(typo.team.release())
    expect correct_as(typo.team.editor, typo.v, "zumo").status() == 204
    kill()
    start([])
    expect read_edition(1) == first and read_edition(2) == second
    expect first[1].contains("slow") and second[2].contains("slow")

    expect typo.ana.client.delete("/me/consent").status() == 204
    expect not (read_edition(1) + read_edition(2)).any(body => body.contains("slow"))
  })
}

test "a correction is refused whole if the new gloss has one of its forms" with scenarios {
  (form, review) = (each("w chin tap", "s chest circle"), each("pending", "approved", "rejected"))
  with_server(() => {
    typo = record_typo()
    editor = typo.team.editor
    expect merge_as(editor, typo.v, typo.chest).status() == 204
    twin = typo.team.record(typo.ana, "agua {form}")
    expect review_as(editor, twin.variant, review, [twin.id]).status() == 204

    before = typo.variant().body
    refused = correct_as(editor, typo.v, "agua")
    expect refused.status() == 409 and refused.text_at("error") == "sign_exists"
    expect typo.variant().body == before
    expect editor.get("/variants/{twin.variant}").int_at("observations.size") == 1

    // The other form can still be corrected.
    expect split_as(editor, typo.v, form).status() == 201
    typo.correct()
  })
}

test "a correction keeps to the quota of a gloss, and frees places in the old one" {
  var state = State {}
  fill(edit state, "agua", "v", 1_998)
  fill(edit state, "agau", "w", 2)
  fill(edit state, "agau", "s", 3)
  expect correct(edit state, "s", "agua") fails error.Error { status: 409, .. }
  expect correct(edit state, "s", "agua", join: "v") fails error.Error { code: "gloss_full", .. }
  expect correct(edit state, "w", "agua") succeeds
  expect recording.check_gloss_quota(state, "agau", added: 1_997) succeeds

  // The gloss is full now, but this adds nothing to it.
  before = state.observations.all().to_list()
  expect correct(edit state, "w", "agua") succeeds
  expect state.observations.all().to_list() == before
  expect correct(edit state, "w", "agua", join: "v") succeeds
}

// ## Joining a variant of the new gloss

// Edition 1 is out. `t` is agau in the same form as `w`, and only dora's example of it is pending.
data Twins { team: Team, ana: Signer, carla: Signer, w: Text, v: Text, t: Text, m: Text }

fn record_twins() -> Twins {
  team = hire_team()
  (ana, bea, carla) = (team.enroll("ana"), team.enroll("bea"), team.enroll("carla"))
  dora = team.enroll("dora")
  w = [ana, bea].map(signer => team.publish(signer, "agua w chin tap"))[0].variant
  v = team.publish(dora, "agua v chin tap").variant
  t = [bea, carla].map(signer => team.publish(signer, "agau w chin tap"))[0].variant
  _ = team.record(dora, "agau w chin tap", note: "slow")
  m = [ana, bea, carla].map(signer => team.publish(signer, "madre b chin tap"))[0].variant
  expect team.release() == 1
  Twins { team, ana, carla, w, v, t, m }
}

fn Twins.correct(self, join: Str?) -> Reply { correct_as(@team.editor, @t, "agua", join) }
fn Twins.show(self, variant: Str) -> Reply { @team.editor.get("/variants/{variant}") }
fn Twins.show_all(self) -> List<Text> { [@w, @v, @t, @m].map(id => @show(id).body) }

// The refusal has to name just these variants.
fn Twins.expect_clash(self, join: Str?, holders: [Text]) {
  before = @show_all()
  refused = @correct(join)
  expect refused.status() == 409 and refused.text_at("error") == "sign_exists"
  for id in [@w, @v, @t, @m] {
    expect refused.text_at("message").count(id) == if holders.has(id) { 1 } else { 0 }
  }

  expect @show_all() == before
}

fn observations_in(variant: Reply) -> List<Text> {
  List.filled_by(variant.int_at("observations.size"), at => variant.json_at("observations.{at}"))
}

test "a correction joins the variant that already has its sign" with scenarios {
  with_server(() => {
    twins = record_twins()
    twins.expect_clash(none, [twins.w])

    first = read_edition(1)
    held = observations_in(twins.show(twins.w)) + observations_in(twins.show(twins.t))
    expect twins.correct(twins.w).status() == 204
    expect twins.show(twins.t).status() == 404
    joined = twins.show(twins.w)
    expect held.size == 5 and observations_in(joined).sorted() == held.sorted()
    expect joined.int_at("signers") == 4 and joined.body.count("pending") == 1

    expect read_edition(1) == first
    for gloss in ["agua", "agau"] {
      entry = anonymous().get("/editions/1/entries?gloss={gloss}&handshape=w")
      expect entry.int_at("items.0.isolated.0.signers") == 2
    }

    expect twins.team.release() == 2
    expect anonymous().get("/editions/2/entries?gloss=agau").json_at("items") == "[]"
    agua = anonymous().get("/editions/2/entries?gloss=agua")
    expect agua.text_at("items.0.established.0.id") == twins.w
    expect agua.int_at("items.0.established.0.examples.size") == 4
    expect agua.int_at("items.0.established.0.signers") == 3
    expect agua.json_at("items.0.established.0.communities") == `["managua"]`
    expect agua.json_at("items.0.established.0.age_groups") == `["1980s"]`

    expect twins.carla.client.delete("/me/consent").status() == 204
    left = anonymous().get("/editions/2/entries?gloss=agua&handshape=w")
    expect left.text_at("items.0.isolated.0.id") == twins.w
    expect left.int_at("items.0.isolated.0.signers") == 2
    agau = anonymous().get("/editions/1/entries?gloss=agau")
    expect agau.int_at("items.0.isolated.0.examples.size") == 1
  })
}

test "a correction is refused while a third variant has one of its forms" with scenarios {
  with_server(() => {
    twins = record_twins()
    second_form = twins.team.record(twins.ana, "agau v chin tap").variant
    expect merge_as(twins.team.editor, twins.t, second_form).status() == 204
    twins.expect_clash(none, [twins.w, twins.v])
    twins.expect_clash(twins.w, [twins.v])

    expect merge_as(twins.team.editor, twins.w, twins.v).status() == 204
    expect twins.correct(twins.w).status() == 204
    expect twins.show(twins.w).int_at("observations.size") == 7
  })
}

test "a correction joins only another variant of its new gloss, for an editor" with scenarios {
  with_server(() => {
    twins = record_twins()
    before = twins.show_all()
    for unknown in ["missing", "", "x".repeat(60_000)] {
      expect twins.correct(unknown).status() == 404
    }

    expect twins.correct(twins.t).status() == 400
    other_gloss = twins.correct(twins.m)
    expect other_gloss.status() == 409 and other_gloss.text_at("error") == "different_gloss"
    twins.expect_clash(twins.v, [twins.w])
    expect correct_as(twins.team.researcher, twins.t, "agua", twins.w).status() == 403
    expect twins.show_all() == before
  })
}

// `v` has the gloss already, and `m` has yet to get it.
test "a correction may join a variant that it shares no form with" with scenarios {
  with_server(() => {
    twins = record_twins()
    for id in [twins.v, twins.m] {
      expect correct_as(twins.team.editor, id, " AGUA", twins.w).status() == 204
      expect twins.show(id).status() == 404
    }

    expect twins.show(twins.w).int_at("observations.size") == 6
    expect twins.team.record(twins.ana, "agua b chin tap").variant == twins.w
  })
}

test "a repeat of a joining correction gets the same answer only with its key" with scenarios {
  with_server(() => {
    scenes.Study { team, ana, .. } = scenes.publish_study()
    agua = team.editor.get("/variants?review=approved").text_at("items.0.id")
    agau = team.record(ana, "agau w chin tap").variant
    retrying = team.editor.with_header("idempotency-key", "k")
    for _ in 0..2 {
      expect correct_as(retrying, agau, "agua", join: agua).status() == 204
    }

    expect correct_as(team.editor, agau, "agua", join: agua).status() == 404

    joined = team.editor.get("/variants/{agua}")
    expect joined.int_at("observations.size") == 4 and joined.int_at("signers") == 3
  })
}

// ## Races and failures

test "a correction that races a recording, a release and a withdrawal is whole" with scenarios {
  with_server(() => {
    typo = record_typo()
    (team, eva) = (typo.team, typo.team.enroll("eva"))
    gloss = each("agau", "agua")
    replies = simulate(only: [], () => tasks.map_index(4, task => match task {
      0 => correct_as(team.editor, typo.v, "agua")
      1 => observe(team.researcher, eva.id, "{gloss} w chin tap")
      2 => team.admin.post("/editions", `{"title":"First"}`)
      else => typo.ana.client.delete("/me/consent")
    }))

    expect replies[1].status() == 201 and replies[2].status() == 201 and replies[3].status() == 204

    // If Eva's agua came first, it's another variant of that sign. If her agau came second, it's
    // new.
    has_joined = replies[1].text_at("variant") == typo.v
    is_refused = gloss == "agua" and not has_joined
    expect replies[0].status() == if is_refused { 409 } else { 204 }
    expect typo.variant().text_at("gloss") == if is_refused { "agau" } else { "agua" }
    expect typo.variant().int_at("observations.size") == if has_joined { 4 } else { 3 }
    expect eva.client.get("/me/observations").text_at("items.0.gloss")
      == if has_joined { "agua" } else { gloss }

    published = anonymous().get("/editions/1/entries?handshape=w")
    expect published.int_at("items.size") == 1
      and published.int_at("items.0.isolated.0.signers") == 2
  })
}

test "two variants of one form that are given one gloss at once don't both get it" with scenarios {
  with_server(() => {
    team = hire_team()
    ann = team.enroll("ann")
    variants = ["agau", "auga"].map(gloss => team.record(ann, "{gloss} w chin tap").variant)
    statuses = simulate(only: [], () => {
      tasks.map_index(2, at => correct_as(team.editor, variants[at], "agua").status())
    })

    expect statuses.sorted() == [204, 409]
  })
}

// This runs many times, with a crash, a power loss, a full disk or a failed sync at each write.
test "whatever fails, a correction is whole, and one that was acknowledged stays" with scenarios {
  with_server(() => {
    team = hire_team()
    ann = team.enroll("ann")
    variant = team.publish(ann, "agau w chin tap").variant
    _ = team.record(ann, "agau w chin tap")
    first = read_edition(team.release())
    before = ann.client.get("/me/observations").body
    reply = simulate(() => correct_as(team.editor, variant, "agua"))

    after = ann.client.get("/me/observations").body
    expect after == before.replace("agau", "agua")
      or (after == before and reply.end is not :status(204))
    expect read_edition(1) == first
  })
}

test "whatever fails, a correction that joins a variant is whole" with scenarios {
  with_server(() => {
    team = hire_team()
    ann = team.enroll("ann")
    kept = team.publish(ann, "agua w chin tap").variant
    typo = team.publish(ann, "agau w chin tap").variant
    _ = team.record(ann, "agau w chin tap")
    first = read_edition(team.release())
    reply = simulate(() => correct_as(team.editor, typo, "agua", join: kept))

    left = team.editor.get("/variants/{typo}")
    is_joined = left.status() == 404
    expect is_joined or (left.text_at("gloss") == "agau" and reply.end is not :status(204))
    expect team.editor.get("/variants/{kept}").int_at("observations.size")
      == if is_joined { 3 } else { 1 }
    expect read_edition(1) == first
  })
}

test "two variants that join each other at once end up as one" with scenarios {
  with_server(() => {
    team = hire_team()
    ann = team.enroll("ann")
    glosses = ["agau", "agua"]
    variants = glosses.map(gloss => team.record(ann, "{gloss} w chin tap").variant)
    statuses = simulate(only: [], () => tasks.map_index(2, at => {
      correct_as(team.editor, variants[1 - at], glosses[at], join: variants[at]).status()
    }))

    expect statuses.sorted() == [204, 404]
    kept = team.editor.get("/variants/{variants[if statuses[0] == 204 { 0 } else { 1 }]}")
    expect kept.int_at("observations.size") == 2
  })
}
