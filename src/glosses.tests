import tasks
import server/scenarios { Reply, anonymous, kill, start }
import ./scenes {
  Recorded, Signer, Team, ThreeSigners, correct_as, fill, hire_team, merge_as, observe,
  publish_three_signers, review_as, split_as, with_server,
}

// Each Text is a variant's id, apart from `pending`.
data Typo {
  team: Team,
  ana: Signer,
  bea: Signer,
  carla: Signer,
  misspelt: Text,       // agau (w, chin, tap)
  pending: Text,        // dora's example of that, which is the only one that isn't approved
  also_misspelt: Text,  // bea's agau (s, chest, circle)
  spelt_well: Text,     // dora's agua (v, chin, tap)
  madre: Text,          // established, as (b, chin, tap)
}

// Bea and carla have approved examples of the misspelt variant, and ana has none.
fn record_isolated_typo() -> Typo {
  team = hire_team()
  (ana, bea, carla) = (team.enroll("ana"), team.enroll("bea"), team.enroll("carla"))
  dora = team.enroll("dora")
  Typo {
    misspelt: [bea, carla].map(signer => team.publish(signer, "agau w chin tap"))[0].variant,
    pending: team.record(dora, "agau w chin tap", note: "quick").id,
    also_misspelt: team.publish(bea, "agau s chest circle").variant,
    spelt_well: team.publish(dora, "agua v chin tap").variant,
    madre: [ana, bea, carla].map(signer => team.publish(signer, "madre b chin tap"))[0].variant,
    team,
    ana,
    bea,
    carla,
  }
}

// Ana's example, which has the note "slow", establishes the misspelt variant.
fn record_typo() -> Typo {
  typo = record_isolated_typo()
  typo.team.approve(typo.team.record(typo.ana, "agau w chin tap", note: "slow"))
  typo
}

fn Typo.correct(self) {
  expect correct_as(@team.editor, @misspelt, "agua").status() == 204
}

fn Typo.show(self, variant: Str) -> Reply { @team.researcher.get("/variants/{variant}") }

fn Typo.queue(self, gloss: Str, review: Str = "pending") -> Text {
  @team.researcher.get("/variants?gloss={gloss}&review={review}").json_at("items")
}

test "a correction changes the gloss and nothing else, and outlasts a restart" with scenarios {
  with_server(() => {
    typo = record_typo()
    (variant, own) = (typo.show(typo.misspelt), typo.ana.client.get("/me/observations").body)
    expect variant.int_at("observations.size") == 4
      and own.contains("agau")
      and own.contains("slow")

    for step in 0..3 {
      if step == 1 {
        kill()
        start([])
      } else {
        expect correct_as(typo.team.editor, typo.misspelt, " AGUA ").status() == 204
      }

      expect typo.show(typo.misspelt).body == variant.body.replace("agau", "agua")
      expect typo.queue("agua")
        == `[{"id":"` + typo.misspelt + `","gloss":"agua","observations":1}]`
      expect typo.queue("agau") == "[]"
      expect typo.ana.client.get("/me/observations").body == own.replace("agau", "agua")
    }
  })
}

test "a correction goes into the next edition" with scenarios {
  with_server(() => {
    typo = record_typo()
    typo.correct()
    expect typo.team.release() == 1

    agua = anonymous().get("/editions/1/entries?gloss=agua")
    expect agua.int_at("items.0.established.size") == 1
      and agua.int_at("items.0.isolated.size") == 1
    expect agua.text_at("items.0.established.0.id") == typo.misspelt
    expect agua.int_at("items.0.established.0.signers") == 3
    expect agua.json_at("items.0.established.0.communities") == `["managua"]`
    expect agua.json_at("items.0.established.0.age_groups") == `["1980s"]`
    expect agua.text_at("items.0.isolated.0.id") == typo.spelt_well

    agau = anonymous().get("/editions/1/entries?gloss=agau")
    expect agau.int_at("items.0.established.size") == 0
      and agau.int_at("items.0.isolated.size") == 1
    expect agau.text_at("items.0.isolated.0.id") == typo.also_misspelt

    found = anonymous().get("/editions/1/entries?handshape=w")
    expect found.int_at("items.size") == 1 and found.text_at("items.0.gloss") == "agua"

    pairs = anonymous().get("/editions/1/minimal-pairs")
    expect pairs.int_at("items.size") == 1 and pairs.text_at("items.0.differs_in") == "handshape"
    expect pairs.text_at("items.0.a.gloss") == "agua"
      and pairs.text_at("items.0.b.gloss") == "madre"
    expect pairs.json_at("items.0.a.form") == `{"handshape":"w","location":"chin","movement":"tap"}`
  })
}

test "a corrected variant can be merged with those of its new gloss" with scenarios {
  with_server(() => {
    typo = record_typo()
    typo.correct()
    similar = typo.team.researcher.get("/variants/{typo.misspelt}/similar")
    expect similar.int_at("items.size") == 1
      and similar.text_at("items.0.variant") == typo.spelt_well
    expect similar.text_at("items.0.form.handshape") == "v"
    expect similar.text_at("items.0.differs_in") == "handshape"

    expect merge_as(typo.team.editor, typo.misspelt, typo.also_misspelt).status() == 409
    expect merge_as(typo.team.editor, typo.misspelt, typo.spelt_well).status() == 204
    expect typo.show(typo.misspelt).int_at("observations.size") == 5
      and typo.show(typo.misspelt).int_at("signers") == 4
  })
}

test "the old spelling isn't remembered for later recordings" with scenarios {
  is_released = each(false, true)
  with_server(() => {
    typo = record_typo()
    if is_released { _ = typo.team.release() }
    typo.correct()
    expect typo.team.record(typo.ana, "agua w chin tap").variant == typo.misspelt

    again = typo.team.record(typo.ana, "agau w chin tap").variant
    shown = typo.team.researcher.get("/variants/{again}")
    expect shown.text_at("gloss") == "agau" and shown.int_at("observations.size") == 1

    // Nor is the corrected variant suggested for a merge with its old gloss.
    near = typo.team.record(typo.ana, "agau y chin tap").variant
    similar = typo.team.researcher.get("/variants/{near}/similar")
    expect similar.int_at("items.size") == 1 and similar.text_at("items.0.variant") == again
  })
}

test "a correction covers every form and every review" with scenarios {
  with_server(() => {
    typo = record_typo()
    expect merge_as(typo.team.editor, typo.misspelt, typo.also_misspelt).status() == 204
    expect review_as(typo.team.editor, typo.misspelt, "rejected", [typo.pending]).status() == 204
    before = typo.show(typo.misspelt)
    expect before.int_at("observations.size") == 5 and before.body.count("rejected") == 1

    expect correct_as(typo.team.admin, typo.misspelt, "agua").status() == 204
    expect typo.show(typo.misspelt).body == before.body.replace("agau", "agua")
    expect typo.queue("agua", "approved")
      .contains(typo.misspelt + `","gloss":"agua","observations":4`)
    expect typo.queue("agua", "rejected")
      .contains(typo.misspelt + `","gloss":"agua","observations":1`)
    for review in ["pending", "approved", "rejected"] { expect typo.queue("agau", review) == "[]" }
  })
}

test "a correction needs an editor, a gloss and a variant" with scenarios {
  with_server(() => {
    typo = record_typo()
    expect correct_as(typo.team.researcher, typo.misspelt, "agua").status() == 403
    expect correct_as(typo.ana.client, typo.misspelt, "agua").status() == 403
    expect correct_as(anonymous(), typo.misspelt, "agua").status() == 401
    for gloss in [" ", "a".repeat(121)] {
      expect correct_as(typo.team.editor, typo.misspelt, gloss).status() == 400
    }

    expect typo.team.editor.put("/variants/{typo.misspelt}/gloss", `{}`).status() == 400
    expect correct_as(typo.team.editor, "missing", "agua").status() == 404
    expect typo.show(typo.misspelt).text_at("gloss") == "agau"
  })
}

// ## Where a correction meets the older rules

fn read_edition(number: Int) -> List<Text> {
  queries = [
    "entries",
    "entries?gloss=agau",
    "entries?gloss=agua",
    "entries?handshape=w&limit=1",
    "pairs?handshape=b&location=chin&movement=tap",
    "minimal-pairs",
    "minimal-pairs?gloss=agau",
    "inventory",
  ]

  queries.map(query => anonymous().get("/editions/{number}/{query}").body)
}

test "a released edition keeps its spelling, and a withdrawal still reaches it" with scenarios {
  with_server(() => {
    typo = record_typo()
    first = read_edition(typo.team.release())
    typo.correct()
    expect read_edition(1) == first

    second = read_edition(typo.team.release())
    expect correct_as(typo.team.editor, typo.misspelt, "zumo").status() == 204
    kill()
    start([])
    expect read_edition(1) == first and read_edition(2) == second
    expect first[1].contains("slow") and second[2].contains("slow")

    expect typo.ana.client.delete("/me/consent").status() == 204
    expect not (read_edition(1) + read_edition(2)).any(body => body.contains("slow"))
  })
}

test "a correction is refused whole if the new gloss has one of its forms" with scenarios {
  (form, review) = (each("w chin tap", "s chest circle"), each("pending", "approved", "rejected"))
  with_server(() => {
    typo = record_typo()
    editor = typo.team.editor
    expect merge_as(editor, typo.misspelt, typo.also_misspelt).status() == 204
    twin = typo.team.record(typo.ana, "agua {form}")
    expect review_as(editor, twin.variant, review, [twin.id]).status() == 204

    before = typo.show(typo.misspelt).body
    refused = correct_as(editor, typo.misspelt, "agua")
    expect refused.status() == 409 and refused.text_at("error") == "sign_exists"
    expect typo.show(typo.misspelt).body == before
    expect editor.get("/variants/{twin.variant}").int_at("observations.size") == 1

    // The other form can still be corrected.
    expect split_as(editor, typo.misspelt, form).status() == 201
    typo.correct()
  })
}

test "a correction keeps to the quota of a gloss, and frees places in the old one" {
  var state = State {}
  fill(edit state, "agua", "v", 1_998)
  fill(edit state, "agau", "w", 2)
  fill(edit state, "agau", "s", 3)
  expect correct(edit state, "s", "agua") fails error.Error { status: 409, .. }
  expect correct(edit state, "s", "agua", join: "v") fails error.Error { code: "gloss_full", .. }
  expect correct(edit state, "w", "agua") succeeds
  expect recording.check_gloss_quota(state, "agau", added: 1_997) succeeds

  // The gloss is full now, but this adds nothing to it.
  before = state.observations.all().to_list()
  expect correct(edit state, "w", "agua") succeeds
  expect state.observations.all().to_list() == before
  expect correct(edit state, "w", "agua", join: "v") succeeds
}

// ## Joining a variant of the new gloss

// Edition 1 is out. Also returns the misspelt variant's twin, which is ana's and bea's agua in the
// same form. Neither of the two is established by itself.
fn release_with_twin() -> (Typo, Text) {
  typo = record_isolated_typo()
  twin = [typo.ana, typo.bea].map(signer => typo.team.publish(signer, "agua w chin tap"))[0].variant
  expect typo.team.release() == 1
  (typo, twin)
}

fn Typo.correct_joining(self, join: Str?) -> Reply {
  correct_as(@team.editor, @misspelt, "agua", join)
}

fn Typo.variants(self, twin: Text) -> List<Text> {
  [twin, @misspelt, @also_misspelt, @spelt_well, @madre]
}

fn Typo.show_all(self, twin: Text) -> List<Text> { @variants(twin).map(id => @show(id).body) }

// The refusal has to name just the `holders`.
fn Typo.expect_clash(self, twin: Text, join: Str?, holders: [Text]) {
  before = @show_all(twin)
  refused = @correct_joining(join)
  expect refused.status() == 409 and refused.text_at("error") == "sign_exists"
  for id in @variants(twin) {
    expect refused.text_at("message").count(id) == if holders.has(id) { 1 } else { 0 }
  }

  expect @show_all(twin) == before
}

fn observations_in(variant: Reply) -> List<Text> {
  List.filled_by(variant.int_at("observations.size"), at => variant.json_at("observations.{at}"))
}

test "a correction joins the variant that already has its sign" with scenarios {
  with_server(() => {
    (typo, twin) = release_with_twin()
    typo.expect_clash(twin, join: none, holders: [twin])

    first = read_edition(1)
    held = observations_in(typo.show(twin)) + observations_in(typo.show(typo.misspelt))
    expect typo.correct_joining(twin).status() == 204
    expect typo.show(typo.misspelt).status() == 404
    joined = typo.show(twin)
    expect held.size == 5 and observations_in(joined).sorted() == held.sorted()
    expect joined.int_at("signers") == 4 and joined.body.count("pending") == 1

    expect read_edition(1) == first
    for gloss in ["agua", "agau"] {
      entry = anonymous().get("/editions/1/entries?gloss={gloss}&handshape=w")
      expect entry.int_at("items.0.isolated.0.signers") == 2
    }

    expect typo.team.release() == 2
    unjoined = anonymous().get("/editions/2/entries?gloss=agau")
    expect unjoined.json_at("items.0.established") == "[]"
    expect unjoined.int_at("items.0.isolated.size") == 1
    expect unjoined.text_at("items.0.isolated.0.id") == typo.also_misspelt
    agua = anonymous().get("/editions/2/entries?gloss=agua")
    expect agua.text_at("items.0.established.0.id") == twin
    expect agua.int_at("items.0.established.0.examples.size") == 4
    expect agua.int_at("items.0.established.0.signers") == 3
    expect agua.json_at("items.0.established.0.communities") == `["managua"]`
    expect agua.json_at("items.0.established.0.age_groups") == `["1980s"]`

    expect typo.carla.client.delete("/me/consent").status() == 204
    left = anonymous().get("/editions/2/entries?gloss=agua&handshape=w")
    expect left.text_at("items.0.isolated.0.id") == twin
    expect left.int_at("items.0.isolated.0.signers") == 2
    agau = anonymous().get("/editions/1/entries?gloss=agau&handshape=w")
    expect agau.int_at("items.0.isolated.0.examples.size") == 1
  })
}

test "a correction is refused while a third variant has one of its forms" with scenarios {
  with_server(() => {
    (typo, twin) = release_with_twin()
    second_form = typo.team.record(typo.ana, "agau v chin tap").variant
    expect merge_as(typo.team.editor, typo.misspelt, second_form).status() == 204
    typo.expect_clash(twin, join: none, holders: [twin, typo.spelt_well])
    typo.expect_clash(twin, join: twin, holders: [typo.spelt_well])

    expect merge_as(typo.team.editor, twin, typo.spelt_well).status() == 204
    expect typo.correct_joining(twin).status() == 204
    expect typo.show(twin).int_at("observations.size") == 7
  })
}

test "a correction joins only another variant of its new gloss, for an editor" with scenarios {
  with_server(() => {
    (typo, twin) = release_with_twin()
    before = typo.show_all(twin)
    for unknown in ["missing", "", "x".repeat(60_000)] {
      expect typo.correct_joining(unknown).status() == 404
    }

    expect typo.correct_joining(typo.misspelt).status() == 400
    other_gloss = typo.correct_joining(typo.madre)
    expect other_gloss.status() == 409 and other_gloss.text_at("error") == "different_gloss"
    typo.expect_clash(twin, join: typo.spelt_well, holders: [twin])
    expect correct_as(typo.team.researcher, typo.misspelt, "agua", twin).status() == 403
    expect typo.show_all(twin) == before
  })
}

// One of these has the gloss already, and the other has yet to get it.
test "a correction may join a variant that it shares no form with" with scenarios {
  with_server(() => {
    (typo, twin) = release_with_twin()
    for id in [typo.spelt_well, typo.madre] {
      expect correct_as(typo.team.editor, id, " AGUA", twin).status() == 204
      expect typo.show(id).status() == 404
    }

    expect typo.show(twin).int_at("observations.size") == 6
    expect typo.team.record(typo.ana, "agua b chin tap").variant == twin
  })
}

test "a repeat of a joining correction gets the same answer only with its key" with scenarios {
  with_server(() => {
    ThreeSigners { team, ana, .. } = publish_three_signers()
    agua = team.editor.get("/variants?review=approved").text_at("items.0.id")
    agau = team.record(ana, "agau w chin tap").variant
    retrying = team.editor.with_header("idempotency-key", "k")
    for _ in 0..2 {
      expect correct_as(retrying, agau, "agua", join: agua).status() == 204
    }

    expect correct_as(team.editor, agau, "agua", join: agua).status() == 404

    joined = team.editor.get("/variants/{agua}")
    expect joined.int_at("observations.size") == 4 and joined.int_at("signers") == 3
  })
}

// ## Races and failures

test "a correction that races a recording, a release and a withdrawal is whole" with scenarios {
  with_server(() => {
    typo = record_typo()
    (team, eva) = (typo.team, typo.team.enroll("eva"))
    gloss = each("agau", "agua")
    replies = simulate(only: [], () => tasks.map_index(4, task => match task {
      0 => correct_as(team.editor, typo.misspelt, "agua")
      1 => observe(team.researcher, eva.id, "{gloss} w chin tap")
      2 => team.admin.post("/editions", `{"title":"First"}`)
      else => typo.ana.client.delete("/me/consent")
    }))

    expect replies[1].status() == 201 and replies[2].status() == 201 and replies[3].status() == 204

    // If Eva's agua came first, it's another variant of that sign. If her agau came second, it's
    // new.
    has_joined = replies[1].text_at("variant") == typo.misspelt
    is_refused = gloss == "agua" and not has_joined
    expect replies[0].status() == if is_refused { 409 } else { 204 }
    expect typo.show(typo.misspelt).text_at("gloss") == if is_refused { "agau" } else { "agua" }
    expect typo.show(typo.misspelt).int_at("observations.size") == if has_joined { 4 } else { 3 }
    expect eva.client.get("/me/observations").text_at("items.0.gloss")
      == if has_joined { "agua" } else { gloss }

    published = anonymous().get("/editions/1/entries?handshape=w")
    expect published.int_at("items.size") == 1
      and published.int_at("items.0.isolated.0.signers") == 2
  })
}

test "two variants of one form that are given one gloss at once don't both get it" with scenarios {
  with_server(() => {
    team = hire_team()
    ann = team.enroll("ann")
    variants = ["agau", "auga"].map(gloss => team.record(ann, "{gloss} w chin tap").variant)
    statuses = simulate(only: [], () => {
      tasks.map_index(2, at => correct_as(team.editor, variants[at], "agua").status())
    })

    expect statuses.sorted() == [204, 409]
  })
}

// This runs many times, with a crash, a power loss, a full disk or a failed sync at each write.
test "whatever fails, a correction is whole, and one that was acknowledged stays" with scenarios {
  with_server(() => {
    team = hire_team()
    ann = team.enroll("ann")
    variant = team.publish(ann, "agau w chin tap").variant
    _ = team.record(ann, "agau w chin tap")
    first = read_edition(team.release())
    before = ann.client.get("/me/observations").body
    reply = simulate(() => correct_as(team.editor, variant, "agua"))

    after = ann.client.get("/me/observations").body
    expect after == before.replace("agau", "agua")
      or (after == before and reply.end is not :status(204))
    expect read_edition(1) == first
  })
}

test "whatever fails, a correction that joins a variant is whole" with scenarios {
  with_server(() => {
    team = hire_team()
    ann = team.enroll("ann")
    kept = team.publish(ann, "agua w chin tap").variant
    typo = team.publish(ann, "agau w chin tap").variant
    _ = team.record(ann, "agau w chin tap")
    first = read_edition(team.release())
    reply = simulate(() => correct_as(team.editor, typo, "agua", join: kept))

    left = team.editor.get("/variants/{typo}")
    is_joined = left.status() == 404
    expect is_joined or (left.text_at("gloss") == "agau" and reply.end is not :status(204))
    expect team.editor.get("/variants/{kept}").int_at("observations.size")
      == if is_joined { 3 } else { 1 }
    expect read_edition(1) == first
  })
}

test "two variants that join each other at once end up as one" with scenarios {
  with_server(() => {
    team = hire_team()
    ann = team.enroll("ann")
    glosses = ["agau", "agua"]
    variants = glosses.map(gloss => team.record(ann, "{gloss} w chin tap").variant)
    statuses = simulate(only: [], () => tasks.map_index(2, at => {
      correct_as(team.editor, variants[1 - at], glosses[at], join: variants[at]).status()
    }))

    expect statuses.sorted() == [204, 404]
    kept = team.editor.get("/variants/{variants[if statuses[0] == 204 { 0 } else { 1 }]}")
    expect kept.int_at("observations.size") == 2
  })
}
