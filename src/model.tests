// Runs generated steps on the server and on a plain model, and compares every edition after each.
// The model copies each edition at its release, where the server keeps each example's history.
import json { Json }
import server/scenarios { anonymous, kill, start }
import ./dictionary
import ./inventory
import ./minimal_pairs
import ./scenes {
  Signer, Team, consenting, correct_as, hire_team, merge_as, note_profile, review_as, split_as,
  with_server,
}
import ./search { Query }
import ./signs

type Person = ann | bo | cy | di | eva
type Community = managua | rivas
type Age = seventies | nineties

// These are in the order of their bytes, which is the order of an edition's entries.
table Gloss | word: Str {
  water     | "agua"
  fox       | "zorro"
  gnu       | "ñu"
}

type Handshape = w | b
type Location = chin | chest
type Motion = tap | circle
data Form { handshape: Handshape, location: Location, movement: Motion }
data Sign { gloss: Gloss, form: Form }

type Pick = Int where 0 <= it < 28
type Threshold = Int where 3 <= it <= 5

type Step =
  | record(Person, Sign)
  | record_again(Person, Pick)  // a sign that someone has made already
  | approve(Pick)
  | reject(Pick)
  | merge(Pick, Pick)
  | split(Pick)
  | respell(Pick, Gloss)
  | join(Pick, Gloss, Pick)
  | insist(Pick, Gloss)
  | release(Threshold)
  | correct(Person, Profile)
  | remove(Pick)
  | withdraw_one(Pick)
  | withdraw_all(Person, by_editor: Bool)
  | delete_account(Person)
  | crash

type Steps = List<Step> where it.size <= 16

data Profile { community: Community, age: Age }

data Row {
  id: Text,
  person: Person,
  sign: Sign,
  note: Text,
  variant: Text,
  is_approved: Bool = false,
}

data Edition { threshold: Int, rows: List<Row> }

type World {
  team: Team,
  signers: List<Signer>,
  profiles: List<Profile>,
  rows: List<Row> = [],
  editions: List<Edition> = [],
}

fn Form.words(self) -> Text { "{@handshape} {@location} {@movement}" }

fn World.new() -> World {
  profiles = Person.all.map(person => Profile {
    community: if person is :eva { :rivas } else { :managua },
    age: if person is :ann | :bo { :seventies } else { :nineties },
  })

  signers = Person.all.map(person => consenting(person.name))
  world = World { team: hire_team(), signers, profiles }
  for person in Person.all { world.note(world.team.researcher, person) }
  world
}

// Sends the server the profile that the model has.
fn World.note(self, by: scenarios.TestClient, person: Person) {
  Profile { community, age } = @profiles[Int(person)]
  id = @signers[Int(person)].id
  expect note_profile(by, id, person.name, community.name, age.name).status() == 204
}

fn World.pick(self, pick: Pick) -> Row? {
  if @rows.is_empty() { none } else { @rows[pick % @rows.size] }
}

fn World.forget(edit self, is_gone: fn(Row) -> Bool) {
  @rows.retain(row => not is_gone(row))
  for edit edition in @editions { edition.rows.retain(row => not is_gone(row)) }
}

fn World.record(edit self, person: Person, sign: Sign) {
  words = "{sign.gloss.word} {sign.form.words()}"
  note = "Signed as {words}"
  recorded = @team.record(@signers[Int(person)], words, note)
  expect @rows.all(row => row.sign != sign or row.variant == recorded.variant)
  expect @rows.any(row => row.sign == sign) or @rows.all(row => row.variant != recorded.variant)
  @rows.push(Row { id: recorded.id, person, sign, note, variant: recorded.variant })
}

fn World.decide(edit self, pick: Pick, is_approved: Bool) {
  picked = @pick(pick) else return
  review = if is_approved { "approved" } else { "rejected" }
  expect review_as(@team.editor, picked.variant, review, [picked.id]).status() == 204
  for edit row in @rows {
    if row.id == picked.id { row.is_approved = is_approved }
  }
}

fn World.merge(edit self, kept: Row, absorbed: Row) {
  status = merge_as(@team.editor, kept.variant, absorbed.variant).status()
  if kept.sign.gloss != absorbed.sign.gloss {
    expect status == 409
    return
  }

  expect status == if kept.variant == absorbed.variant { 400 } else { 204 }
  for edit row in @rows {
    if row.variant == absorbed.variant { row.variant = kept.variant }
  }
}

fn World.split(edit self, picked: Row) {
  reply = split_as(@team.editor, picked.variant, picked.sign.form.words())
  is_merged = @rows.any(row => row.variant == picked.variant and row.sign != picked.sign)
  expect reply.status() == if is_merged { 201 } else { 409 }
  for edit row in @rows {
    if is_merged and row.sign == picked.sign { row.variant = reply.text_at("id") }
  }
}

// The editions' copies are left as they are. Returns the variants that were in the way.
fn World.respell(edit self, variant: Str, gloss: Gloss, join: Row? = none) -> List<Row> {
  kept = join?.variant else variant
  var respelt = copy @rows
  for edit row in respelt {
    if row.variant == variant {
      row.sign.gloss = gloss
      row.variant = kept
    }
  }

  in_the_way = respelt.filter(a => {
    a.variant != kept and respelt.any(b => b.variant == kept and b.sign == a.sign)
  })

  reply = correct_as(@team.editor, variant, gloss.word, join?.variant)
  if join?.variant == variant {
    expect reply.status() == 400
  } else if join is some(joined) and joined.sign.gloss != gloss {
    expect reply.status() == 409 and reply.text_at("error") == "different_gloss"
  } else if in_the_way.is_empty() {
    expect reply.status() == 204
    @rows = respelt
  } else {
    expect reply.status() == 409 and reply.text_at("error") == "sign_exists"
    for row in @rows {
      is_named = reply.text_at("message").contains(row.variant)
      expect is_named == in_the_way.any(other => other.variant == row.variant)
    }
  }

  // Each signer sees it at once.
  for person in Person.all {
    own = @signers[Int(person)].client.get("/me/observations")
    seen = List.filled_by(own.int_at("items.size"), at => {
      (own.text_at("items.{at}.id"), own.text_at("items.{at}.gloss"))
    })

    held = @rows.filter(row => row.person == person).map(row => (row.id, "{row.sign.gloss.word}"))
    expect seen.sorted() == held.sorted()
  }

  in_the_way
}

// No variant is stranded. An editor merges those that the refusal names, and joins them.
fn World.insist(edit self, picked: Row, gloss: Gloss) {
  in_the_way = @respell(picked.variant, gloss)
  if in_the_way.first() is some(kept) {
    for variant in Set.of(in_the_way.map(row => row.variant)) {
      @merge(kept, Row { ..kept, variant })
    }

    _ = @respell(picked.variant, gloss, join: kept)
  }

  expect @rows.any(row => row.id == picked.id and row.sign.gloss == gloss)
}

fn World.take_step(edit self, step: Step) {
  match step {
    :record(person, sign) => @record(person, sign)
    :record_again(person, pick) => if @pick(pick) is some(picked) { @record(person, picked.sign) }
    :approve(pick) => @decide(pick, true)
    :reject(pick) => @decide(pick, false)
    :merge(first, second) => if @pick(first) is some(kept) and @pick(second) is some(absorbed) {
      @merge(kept, absorbed)
    }
    :split(pick) => if @pick(pick) is some(picked) { @split(picked) }
    :respell(pick, gloss) => if @pick(pick) is some(picked) { _ = @respell(picked.variant, gloss) }
    :join(pick, gloss, other) => if @pick(pick) is some(picked) {
      _ = @respell(picked.variant, gloss, @pick(other))
    }
    :insist(pick, gloss) => if @pick(pick) is some(picked) { @insist(picked, gloss) }
    :release(threshold) => {
      @editions.push(Edition { threshold, rows: @rows.filter(row => row.is_approved) })
      body = json.object().put("title", "Diccionario").put("min_signers", threshold).finish()
      expect @team.editor.post("/editions", body).int_at("number") == @editions.size
    }
    :correct(person, profile) => {
      @profiles[Int(person)] = profile
      @note(@team.editor, person)
    }
    :remove(pick) => if @pick(pick) is some(picked) {
      signer = @signers[Int(picked.person)].id
      expect @team.editor.delete("/signers/{signer}/observations/{picked.id}").status() == 204
      @forget(row => row.id == picked.id)
    }
    :withdraw_one(pick) => if @pick(pick) is some(picked) {
      client = @signers[Int(picked.person)].client
      expect client.delete("/me/observations/{picked.id}").status() == 204
      @forget(row => row.id == picked.id)
    }
    // They consent again at once, which mustn't bring anything back.
    :withdraw_all(person, by_editor) => {
      signer = @signers[Int(person)]
      expect @team.withdraw(signer, by_editor).status() == 204
      expect signer.client.put("/me/consent", "").status() == 204
      @note(@team.researcher, person)
      @forget(row => row.person == person)
    }
    // Nor must joining again with the same name and participant code.
    :delete_account(person) => {
      expect @signers[Int(person)].client.delete("/me").status() == 204
      @signers[Int(person)] = consenting(person.name)
      @note(@team.researcher, person)
      @forget(row => row.person == person)
    }
    :crash => {
      kill()
      start([])
    }
  }
}

// ## What readers should get

// Replies are read strictly, so a field that isn't listed here fails the test.
data SentForm { handshape: Text, location: Text, movement: Text }
data SentExample { id: Text, form: SentForm, note: Text }

data SentConfirmed { form: SentForm, signers: Int, communities: List<Text>, age_groups: List<Text> }

data SentVariant {
  id: Text,
  signers: Int,
  communities: List<Text>,
  age_groups: List<Text>,
  forms: List<SentConfirmed>,
  examples: List<SentExample>,
}

data SentEntry is Json { gloss: Text, established: List<SentVariant>, isolated: List<SentVariant> }
data SentPage<T> { items: List<T>, next: Text? }
SentPage<T: Json> is Json

fn Form.sent(self) -> SentForm {
  SentForm { handshape: @handshape.name, location: @location.name, movement: @movement.name }
}

fn SentForm.key(self) -> (Text, Text, Text) { (@handshape, @location, @movement) }

data Support { signers: Int, communities: List<Text>, age_groups: List<Text> }

fn World.support(self, edition: Edition, rows: [Row]) -> Support {
  people = Person.all.filter(person => rows.any(row => row.person == person))
  profiles = people.map(person => @profiles[Int(person)])
  communities = Community.all.filter(community => {
    profiles.count(profile => profile.community == community) >= edition.threshold
  })

  ages = Age.all.filter(age => profiles.count(profile => profile.age == age) >= edition.threshold)
  Support {
    signers: people.size,
    communities: communities.map(community => "{community}").sorted(),
    age_groups: ages.map(age => "{age}").sorted(),
  }
}

data Confirmed { sign: Sign, variant: Text, support: Support }

// These are in the order of their glosses and forms.
fn World.confirmed(self, edition: Edition) -> List<Confirmed> {
  signs = Set.of(edition.rows.map(row => row.sign)).keys()
  signs.sorted_by(sign => (sign.gloss.word, sign.form.sent().key())).filter_map(sign => {
    rows = edition.rows.filter(row => row.sign == sign)
    expect rows.all(row => row.variant == rows[0].variant)
    support = @support(edition, rows)
    if support.signers < edition.threshold { return none }
    Confirmed { sign, variant: rows[0].variant, support }
  })
}

fn World.expected_variant(self, edition: Edition, id: Str) -> SentVariant {
  rows = edition.rows.filter(row => row.variant == id).sorted_by(row => row.id[..])
  support = @support(edition, rows)
  forms = @confirmed(edition).filter(each => each.variant == id).map(each => {
    Support { signers, communities, age_groups } = each.support
    SentConfirmed { form: each.sign.form.sent(), signers, communities, age_groups }
  })

  SentVariant {
    id,
    signers: support.signers,
    communities: support.communities,
    age_groups: support.age_groups,
    forms: forms.sorted_by(each => (-each.signers, each.form.key())),
    examples: rows.map(row => SentExample {
      id: row.id,
      form: row.sign.form.sent(),
      note: row.note,
    }),
  }
}

fn World.expected_entries(self, edition: Edition) -> List<SentEntry> {
  Gloss.all.filter_map(gloss => {
    rows = edition.rows.filter(row => row.sign.gloss == gloss)
    if rows.is_empty() { return none }
    ids = Set.of(rows.map(row => row.variant)).keys().sorted()
    variants = ids.map(id => @expected_variant(edition, id)).sorted_by(variant => -variant.signers)
    SentEntry {
      gloss: gloss.word,
      established: variants.filter(variant => variant.signers >= edition.threshold),
      isolated: variants.filter(variant => variant.signers < edition.threshold),
    }
  })
}

// ## Searches and pairs

data Search {
  gloss: Gloss? = none,
  handshape: Handshape? = none,
  location: Location? = none,
  movement: Motion? = none,
  community: Community? = none,
  age: Age? = none,
}

fn Search.query(self) -> Text {
  var query = ""
  if @gloss is some(gloss) { query.add("gloss={gloss.word.percent_encode()}&") }
  if @handshape is some(handshape) { query.add("handshape={handshape}&") }
  if @location is some(location) { query.add("location={location}&") }
  if @movement is some(movement) { query.add("movement={movement}&") }
  if @community is some(community) { query.add("community={community}&") }
  if @age is some(age) { query.add("age_group={age}&") }
  query
}

fn Search.finds(self, variant: SentVariant) -> Bool {
  if @community is some(community) and not variant.communities.has(community.name) { return false }
  if @age is some(age) and not variant.age_groups.has(age.name) { return false }
  variant.examples.any(
    example => example.form == SentForm {
      handshape: @handshape?.name else example.form.handshape,
      location: @location?.name else example.form.location,
      movement: @movement?.name else example.form.movement,
    }
  )
}

// Follows a list's cursors to its end, and returns each page's items.
fn pages<T: Json + Copy + Owned>(
  path: Str,
  limit: Int,
  max_pages: Int = Gloss.all.size,
) -> List<List<T>> {
  var found = List<List<T>>(), from = ""
  loop {
    reply = anonymous().get("{path}limit={limit}&from={from.percent_encode()}")
    expect reply.header("cache-control").contains("no-store")
    page = json.decode_strict<SentPage<T>>(reply.body)
    found.push(page.items)
    from = page.next else return found
    expect found.size < max_pages
  }
}

fn World.compare_search(self, number: Int, search: Search, limit: Int) {
  expected = @expected_entries(@editions[number - 1]).filter_map(entry => {
    if search.gloss is some(gloss) and gloss.word != entry.gloss { return none }
    established = entry.established.filter(variant => search.finds(variant))
    isolated = entry.isolated.filter(variant => search.finds(variant))
    if established.size + isolated.size == 0 { return none }
    SentEntry { gloss: entry.gloss, established, isolated }
  })

  sent = pages<SentEntry>("/editions/{number}/entries?{search.query()}", limit)
  expect sent.flatten() == expected
  expect sent.all(page => page.size <= limit)
}

data SentPartner is Json {
  gloss: Text,
  variant: Text,
  is_established: Bool,
  form: SentForm,
  differs_in: Text,
}

fn differences(a: Form, b: Form) -> List<Text> {
  var features = List<Text>()
  if a.handshape != b.handshape { features.push("handshape") }
  if a.location != b.location { features.push("location") }
  if a.movement != b.movement { features.push("movement") }
  features
}

// `feature` is "" to ask for all three.
fn World.compare_pairs(self, number: Int, form: Form, feature: Str, limit: Int) {
  edition = @editions[number - 1]
  var expected = Set<SentPartner>()
  for row in edition.rows {
    [differs_in] = differences(form, row.sign.form) else continue
    if feature != "" and feature != differs_in { continue }
    expected.add(SentPartner {
      gloss: row.sign.gloss.word,
      variant: row.variant,
      is_established: @expected_variant(edition, row.variant).signers >= edition.threshold,
      form: row.sign.form.sent(),
      differs_in,
    })
  }

  query = "handshape={form.handshape}&location={form.location}&movement={form.movement}"
  sent = pages<SentPartner>("/editions/{number}/pairs?{query}&differs_in={feature}&", limit)
  partners = sent.flatten()
  expect Set.of(partners) == expected and partners.size == expected.size
  expect partners.map(partner => partner.gloss).is_sorted()

  // No gloss is split between pages, and only a page's last gloss may run over its limit.
  for gloss in Gloss.all {
    expect sent.count(page => page.any(partner => partner.gloss == gloss.word)) <= 1
  }

  expect sent.all(page => page.count(partner => partner.gloss != page.last()?.gloss) < limit)
}

// ## Minimal pairs

data SentSide { gloss: Text, variant: Text, form: SentForm, signers: Int }

data SentPair is Json {
  differs_in: Text,
  a: SentSide,
  b: SentSide,
  communities: List<Text>,
  age_groups: List<Text>,
}

fn Confirmed.sent(self) -> SentSide {
  SentSide {
    gloss: @sign.gloss.word,
    variant: @variant,
    form: @sign.form.sent(),
    signers: @support.signers,
  }
}

fn Search.fits(self, sign: Sign) -> Bool {
  sign == Sign {
    gloss: @gloss else sign.gloss,
    form: Form {
      handshape: @handshape else sign.form.handshape,
      location: @location else sign.form.location,
      movement: @movement else sign.form.movement,
    },
  }
}

// `feature` is "" to ask for all three.
fn expected_pairs(confirmed: [Confirmed], search: Search, feature: Str) -> List<SentPair> {
  var pairs = List<SentPair>()
  for at, a in confirmed {
    for b in confirmed[at + 1..] {
      [differs_in] = differences(a.sign.form, b.sign.form) else continue
      if a.sign.gloss == b.sign.gloss or (feature != "" and feature != differs_in) { continue }
      if not search.fits(a.sign) and not search.fits(b.sign) { continue }
      communities = in_both(a.support.communities, b.support.communities)
      age_groups = in_both(a.support.age_groups, b.support.age_groups)
      if search.community is some(community) and not communities.has(community.name) { continue }
      if search.age is some(age) and not age_groups.has(age.name) { continue }
      pairs.push(SentPair { differs_in, a: a.sent(), b: b.sent(), communities, age_groups })
    }
  }

  pairs
}

fn in_both(a: [Text], b: [Text]) -> List<Text> { Set.of(a).intersection(Set.of(b)).keys().sorted() }

// Every page but the last is full, and the last is empty only if the list is.
fn expect_list<T: Json + Copy + Owned + Equal>(path: Str, limit: Int, expected: [T]) {
  sent = pages<T>(path, limit, max_pages: expected.size.ceil_div(limit))
  expect sent.flatten() == expected and sent.all(page => page.size <= limit)
}

fn World.compare_minimal_pairs(self, number: Int, search: Search, feature: Str, limit: Int) {
  expected = expected_pairs(@confirmed(@editions[number - 1]), search, feature)
  expect_list(
    "/editions/{number}/minimal-pairs?{search.query()}differs_in={feature}&",
    limit,
    expected,
  )
}

// ## The inventory

data SentItem is Json { kind: Text, value: Text, signs: Int, pairs: Int }

// Each value that a sign might have, with the search and the `differs_in` that filter by it.
fn possible_values() -> List<(Text, Text, Search, Text)> {
  var values = List<(Text, Text, Search, Text)>()
  for handshape in Handshape.all.sorted_by(each => each.name) {
    values.push(("handshape", handshape.name, Search { handshape }, "handshape"))
  }

  for location in Location.all.sorted_by(each => each.name) {
    values.push(("location", location.name, Search { location }, "location"))
  }

  for movement in Motion.all.sorted_by(each => each.name) {
    values.push(("movement", movement.name, Search { movement }, "movement"))
  }

  for community in Community.all.sorted_by(each => each.name) {
    values.push(("community", community.name, Search { community }, ""))
  }

  for age in Age.all.sorted_by(each => each.name) {
    values.push(("age_group", age.name, Search { age }, ""))
  }

  values
}

fn expected_inventory(confirmed: [Confirmed]) -> List<SentItem> {
  possible_values().filter_map(((kind, value, search, feature)) => {
    signs = confirmed.count(each => {
      search.fits(each.sign)
        and (search.community is none or each.support.communities.has(value))
        and (search.age is none or each.support.age_groups.has(value))
    })

    if signs == 0 { return none }
    SentItem { kind, value, signs, pairs: expected_pairs(confirmed, search, feature).size }
  })
}

// `kind` is "" to ask for all five.
fn World.compare_inventory(self, number: Int, kind: Str, limit: Int) {
  items = expected_inventory(@confirmed(@editions[number - 1]))
  expected = items.filter(item => kind == "" or item.kind == kind)
  expect_list("/editions/{number}/inventory?kind={kind}&", limit, expected)
}

// ## The comparison

// Drawn searches would seldom find anything, so this tries every combination of features, every
// combination of a gloss and labels, the pairs of every form, and every kind of value.
fn World.compare_all_searches(self, number: Int, limit: Int) {
  for kind in ["", "handshape", "location", "movement", "community", "age_group"] {
    @compare_inventory(number, kind, limit)
  }

  for handshape in any_or(Handshape.all) {
    for location in any_or(Location.all) {
      for movement in any_or(Motion.all) {
        @compare_search(number, Search { handshape, location, movement }, limit)
        for feature in ["", "handshape", "location", "movement"] {
          @compare_minimal_pairs(number, Search { handshape, location, movement }, feature, limit)
        }
      }
    }
  }

  for gloss in any_or(Gloss.all) {
    for community in any_or(Community.all) {
      for age in any_or(Age.all) {
        @compare_search(number, Search { gloss, community, age }, limit)
        @compare_minimal_pairs(number, Search { gloss, community, age }, "", limit)
      }
    }
  }

  for handshape in Handshape.all {
    for location in Location.all {
      for movement in Motion.all {
        for feature in ["", "handshape", "location", "movement"] {
          @compare_pairs(number, Form { handshape, location, movement }, feature, limit)
        }
      }
    }
  }
}

fn any_or<T: Copy + Owned>(values: [T]) -> List<T?> {
  var choices: List<T?> = [none]
  for value in values { choices.push(value) }
  choices
}

type Limit = Int where 1 <= it <= 3

// What a reader asks of every edition after each step.
data Reader { search: Search, form: Form, limit: Limit }

fn World.compare(self, reader: Reader) {
  for number in 1..=@editions.size {
    @compare_search(number, Search {}, limit: 50)
    @compare_search(number, reader.search, reader.limit)
    @compare_pairs(number, reader.form, "", reader.limit)
    @compare_minimal_pairs(number, Search {}, "", limit: 50)
    @compare_minimal_pairs(number, reader.search, "", reader.limit)
    @compare_inventory(number, "", limit: 50)
  }
}

type Common = List<(Sign, Person, Person)> where it.size <= 5

test "every edition agrees with a plain model" (
  motions: [Motion; 5],
  others: [(Person, Sign); 4],
  common: Common,
  steps: Steps,
  reader: Reader,
) with scenarios {
  set_time_limit(5m)
  with_server(() => {
    var world = World()

    // Starting from a published entry puts its labels within a step or two of their limit.
    for at, person in Person.all {
      form = Form { handshape: :w, location: :chin, movement: motions[at] }
      world.record(person, Sign { gloss: :water, form })
    }

    // Everyone signs these but one or two, so there are pairs that a step or two would break.
    for (sign, absent, also_absent) in common {
      for person in Person.all {
        if person != absent and person != also_absent { world.record(person, sign) }
      }
    }

    for (person, sign) in others { world.record(person, sign) }
    for at in 0..world.rows.size { world.decide(at, true) }

    for step in [Step.release(3), Step.release(4)][..] + steps + [Step.release(3)] {
      world.take_step(step)
      world.compare(reader)
    }

    for number in [1, world.editions.size] { world.compare_all_searches(number, reader.limit) }
  })
}

// Drawn steps seldom respell one example twice. Here every edition follows some corrections, so a
// variant may come back to an old spelling, or take one that another variant had.
test "editions agree with the model when each one follows corrections" (
  signs: [Sign; 4],
  rounds: [[(Pick, Gloss); 2]; 4],
  reader: Reader,
) with scenarios {
  set_time_limit(5m)
  with_server(() => {
    var world = World()
    for sign in signs {
      for person in Person.all[..3] { world.record(person, sign) }
    }

    for at in 0..world.rows.size { world.decide(at, true) }
    for round in rounds {
      for (pick, gloss) in round { world.take_step(:respell(pick, gloss)) }
      world.compare(reader)
      world.take_step(:release(3))
    }

    world.take_step(:crash)
    world.compare(reader)
    world.compare_all_searches(2, reader.limit)
  })
}

// With so few forms, most corrections meet a variant that has the same sign.
test "any variant can be given any gloss, and every edition then agrees with the model" (
  signs: [(Person, Gloss, Handshape); 8],
  rounds: [(Pick, Pick, Pick, Gloss); 4],
  reader: Reader,
) with scenarios {
  set_time_limit(5m)
  with_server(() => {
    var world = World()
    for (person, gloss, handshape) in signs {
      world.record(person, Sign {
        gloss,
        form: Form { handshape, location: :chin, movement: :tap },
      })
    }

    for at in 1..world.rows.size { world.decide(at, true) }
    for (first, second, third, gloss) in rounds {
      for step in [Step.release(3), :join(first, gloss, second), :insist(third, gloss)] {
        world.take_step(step)
      }
    }

    world.take_step(:release(3))
    world.compare(reader)
  })
}

// A scene has few confirmed signs, and at most one label of each kind on any. This gives the two
// lists many, without a server.
type Many = Map<Sign, (Set<Community>, Set<Age>)> where it.size <= 24

test "the pairs and the inventory of many signs agree with the model" (many: Many) {
  drawn = many.map((sign, (communities, ages)) => Confirmed {
    sign,
    variant: sign.gloss.word,
    support: Support {
      signers: 6,
      communities: communities.map(each => "{each}").sorted(),
      age_groups: ages.map(each => "{each}").sorted(),
    },
  })

  modelled = drawn.sorted_by(each => (each.sign.gloss.word, each.sign.form.sent().key()))
  confirmed = modelled.map(each => {
    (handshape, location, movement) = each.sign.form.sent().key()
    Support { signers, communities, age_groups } = each.support
    sign = signs.Sign {
      gloss: each.sign.gloss.word,
      form: signs.Form { handshape, location, movement },
    }

    dictionary.ConfirmedSign { sign, variant: each.variant, signers, communities, age_groups }
  })

  expect json.encode(inventory.find(confirmed, none, none, 200).items)
    == json.encode(expected_inventory(modelled))

  query = Query { gloss: none, pattern: signs.Pattern {}, community: none, age_group: none }
  pairs = minimal_pairs.find(confirmed, minimal_pairs.Filter { query, differs_in: none }, none, 200)
  expect json.encode(pairs.items) == json.encode(expected_pairs(modelled, Search {}, ""))
}
