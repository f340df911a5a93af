import tasks
import server/scenarios { anonymous }
import ./observations { Observation, Review, Standing }
import ./scenes { hire_team, merge_as, read_pages, with_server }
import ./signs { Sign }
import ./state { Edition, Profile, State }

// Returns the glosses that a search of the first edition finds, from all of its pages.
fn glosses(query: Str) -> List<Text> {
  read_pages<Entry>("/editions/1/entries?{query}").map(entry => entry.gloss)
}

test "an edition is searched by any of the features" with scenarios {
  with_server(() => {
    team = hire_team()
    ann = team.enroll("ann")
    signs = [
      "niño b head pat", "agua w chin tap", "agua y chest tap", "madre b chin tap", "ñu w head pat",
    ]
    for sign in signs { _ = team.publish(ann, sign) }
    _ = team.record(ann, "casa w chin tap")
    _ = team.release()
    _ = team.publish(ann, "leche w chin tap")

    expect glosses("") == ["agua", "madre", "niño", "ñu"]
    expect glosses("limit=1") == glosses("")
    expect glosses("handshape=W") == ["agua", "ñu"]
    expect glosses("location=chin") == ["agua", "madre"]
    expect glosses("movement=pat&limit=1") == ["niño", "ñu"]
    expect glosses("handshape=b&location=chin") == ["madre"]
    expect glosses("handshape=b&movement=pat") == ["niño"]
    expect glosses("location=chest&movement=tap") == ["agua"]
    expect glosses("handshape=w&location=chin&movement=tap") == ["agua"]
    expect glosses("gloss=agua&handshape=b") == []
    expect anonymous().get("/editions/1/entries?handshape=y").int_at("items.0.isolated.size") == 1
  })
}

test "a merged variant matches only by a form that someone signed" with scenarios {
  with_server(() => {
    team = hire_team()
    ann = team.enroll("ann")
    (chin, chest) = (team.publish(ann, "agua w chin tap"), team.publish(ann, "agua y chest tap"))
    _ = merge_as(team.editor, chin.variant, chest.variant)
    _ = team.release()
    expect glosses("handshape=y&location=chest") == ["agua"]
    expect glosses("gloss=agua&handshape=y&location=chin") == []
  })
}

test "a search by label finds only labels that are published" with scenarios {
  with_server(() => {
    team = hire_team()
    for name in ["ann", "bo", "cy"] { _ = team.publish(team.enroll(name), "agua w chin tap") }
    _ = team.publish(team.enroll("di", community: "Rivas", age: "2000s"), "agua w chin tap")
    _ = team.release()
    expect glosses("community=Managua&age_group=1980s") == ["agua"]
    expect glosses("community=rivas") == [] and glosses("age_group=2000s") == []
  })
}

// Returns the first edition's partners of "w chin tap", each as its gloss and the feature.
fn partners(filters: Str = "") -> List<Text> {
  page = anonymous().get("/editions/1/pairs?handshape=W&location=chin&movement=tap&{filters}")
  List.filled_by(page.int_at("items.size"), at => {
    "{page.text_at("items.{at}.gloss")} {page.text_at("items.{at}.differs_in")}"
  })
}

test "signs are paired when they differ in just one feature" with scenarios {
  with_server(() => {
    team = hire_team()
    (ann, bo) = (team.enroll("ann"), team.enroll("bo"))
    unpaired = ["agua w chin tap", "sed w chin tap", "casa b chest tap", "madre y head pat"]
    for sign in unpaired[..] + ["agua w chin circle", "madre b chin tap", "madre b chin tap"] {
      _ = team.publish(ann, sign)
    }

    _ = team.publish(bo, "vino w cheek tap")
    _ = team.record(ann, "padre b chin tap")
    _ = team.release()
    expect partners() == ["agua movement", "madre handshape", "vino location"]
    expect partners("differs_in=handshape") == ["madre handshape"]
    expect partners("limit=1&from=agua") == ["madre handshape"]

    _ = bo.client.delete("/me/consent")
    expect partners() == ["agua movement", "madre handshape"]
    expect anonymous().get("/editions/1/pairs?handshape=w&location=chin").status() == 400
  })
}

test "an invisible character doesn't make a second variant, or a pair" with scenarios {
  with_server(() => {
    team = hire_team()
    ann = team.enroll("ann")
    (typed, pasted) =
      (team.publish(ann, "agua w chin tap"), team.publish(ann, "agua w\u{200b} chin tap"))
    _ = team.release()
    expect partners() == []
    expect typed.variant == pasted.variant
  })
}

// ## How much work a search takes

fn with_ann() -> State {
  var state = State {}
  state.profiles.put("ann", Profile { code: "p1", community: "managua", age_group: "1980s" })
  state
}

// Approves an example of `form` in each of `count` glosses, which begin with `prefix`.
fn State.approve_many(edit self, prefix: Str, count: Int, form: Form) {
  for at in 0..count {
    gloss: Term = "{prefix}{at}"
    @observations.insert(
      ("ann", gloss),
      Observation(Sign { gloss, form }, "", Moment.epoch(), gloss),
    )
    @set_standing(("ann", gloss), Standing { variant: gloss, review: :approved })
  }
}

fn State.release(edit self) -> Int {
  number = @editions.size() + 1
  @editions.insert(number, Edition {
    title: "Diccionario",
    min_signers: 3,
    released_at: Moment.epoch(),
  })

  number
}

const asked = Form { handshape: "w", location: "chin", movement: "tap" }

// A test counts CPU time in steps, so this doesn't depend on the machine. It's plenty for one pass
// through these stores, and too little for a pass for each gloss.
const one_pass = tasks.Limits { cpu: :total(50ms) }

test "finding an old edition's pairs stays quick once the dictionary has grown" {
  var state = with_ann()
  state.approve_many("a", 200, Form { ..asked, movement: "circle" })
  first = state.release()
  state.approve_many("z", 2_000, Form { ..asked, handshape: "b" })

  found = tasks.isolated(limits: one_pass, () => {
    view = dictionary.open(state, first) else panic("it was released")
    find_partners(view, asked, Feature.all, Wanted { limit: 200 }).items.size
  })

  expect found == 200
}

// Why an edition doesn't show an example that the store holds.
type Absence = approved_later | rejected_earlier

fn changed_in(feature: Feature?) -> Form {
  match feature {
    some(:handshape) => Form { ..asked, handshape: "b" }
    some(:location) => Form { ..asked, location: "chest" }
    some(:movement) => Form { ..asked, movement: "circle" }
    none => asked
  }
}

// The edition's glosses begin with "m", so what it lacks is before them, among them or after them.
test "no search goes over what its edition lacks again for each gloss" {
  set_time_limit(5m)
  features: List<Feature?> = [none, some(:handshape), some(:location), some(:movement)]
  (shown, absent) = (changed_in(each(features)), changed_in(each(features)))
  (absence, prefix) = (each(Absence.all), each("a", "m5-", "z"))

  var state = with_ann()
  state.approve_many(prefix, if absence is :rejected_earlier { 2_000 } else { 0 }, absent)
  _ = state.release()
  for key in state.observations.all().keys() {
    state.set_standing(key, Standing { variant: key.1, review: :rejected })
  }

  state.approve_many("m", 200, shown)
  number = state.release()
  state.approve_many(prefix, if absence is :approved_later { 2_000 } else { 0 }, absent)

  view = dictionary.open(state, number) else panic("it was released")
  wanted = Wanted { limit: 200 }
  pairs = tasks.isolated(limits: one_pass, () => find_partners(view, asked, Feature.all, wanted))
  expect pairs.items.size == if shown == asked { 0 } else { 200 }

  for pattern in [Pattern {}, Pattern { handshape: shown.handshape }] {
    query = Query { gloss: none, pattern, community: none, age_group: none }
    expect tasks.isolated(limits: one_pass, () => find_entries(view, query, wanted)).items.size
      == 200

    // A search that finds nothing never fills its page.
    unmet = Query { ..query, community: "rivas" }
    expect tasks.isolated(limits: one_pass, () => find_entries(view, unmet, wanted)).items == []
  }
}

// ## Corrected glosses

test "each edition is searched by the spelling that it came out with" {
  var state = with_ann()
  state.approve_many("agau", 1, Form { ..asked, handshape: "b" })
  keys = state.observations.all().keys()
  _ = state.release()

  // The first of these is never released, and the last was released before.
  state.set_gloss("auga", keys)
  state.set_gloss("agua", keys)
  for _ in 0..2 { _ = state.release() }
  state.set_gloss("agau0", keys)
  _ = state.release()
  state.set_gloss("zumo", keys)

  everything = Query { gloss: none, pattern: Pattern {}, community: none, age_group: none }
  for at, spelling in ["agau0", "agua", "agua", "agau0"] {
    view = dictionary.open(state, at + 1) else panic("it was released")
    [entry] = find_entries(view, everything, Wanted {}).items else panic("there's one entry")
    expect entry.gloss == spelling and entry.isolated[0].examples.size == 1
    expect find_partners(view, asked, Feature.all, Wanted {}).items.map(each => each.gloss)
      == [spelling]
    for gloss in ["agau0", "agua", "auga", "zumo"] {
      expect (view.entry(gloss) is not none) == (gloss == spelling)
    }
  }
}

test "no search goes over the corrected examples again for each gloss" {
  set_time_limit(5m)
  (is_shown_corrected, is_other_corrected) = (each(false, true), each(false, true))
  var state = with_ann()
  state.approve_many("m", 200, Form { ..asked, handshape: "b" })
  state.approve_many(each("a", "m5-", "z"), 2_000, Form {
    ..asked,
    location: "ear",
    movement: "rub",
  })

  number = state.release()
  for key, observation in state.observations.all().to_map() {
    is_shown = observation.sign.form.handshape == "b"
    if (if is_shown { is_shown_corrected } else { is_other_corrected }) {
      state.set_gloss("n{key.1}", [key])
    }
  }

  view = dictionary.open(state, number) else panic("it was released")
  wanted = Wanted { limit: 200 }
  pairs = tasks.isolated(limits: one_pass, () => find_partners(view, asked, Feature.all, wanted))
  expect pairs.items.size == 200 and pairs.items.all(each => each.gloss.starts_with("m"))
}
