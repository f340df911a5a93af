// Runs generated steps on the server and on a plain model, and compares every edition after each.
// The model copies each edition at its release, where the server keeps each example's history.
import json { Json }
import server/scenarios { anonymous, kill, start }
import ./scenes {
  Signer, Team, hire_team, merge_as, note_profile, review_as, split_as, with_server,
}

type Person = ann | bo | cy | di | eva
type Motion = tap | circle
type Pick = Int where 0 <= it < 12

type Step =
  | record(Person, Motion)
  | approve(Pick)
  | reject(Pick)
  | merge(Pick, Pick)
  | split(Pick)
  | release
  | withdraw_one(Pick)
  | withdraw_all(Person)
  | crash

type Steps = List<Step> where it.size <= 16

fn community_of(person: Person) -> Text {
  if person is :eva { "rivas" } else { "managua" }
}

fn age_of(person: Person) -> Text {
  if person is :ann | :bo { "1970s" } else { "1990s" }
}

data Row { id: Text, person: Person, motion: Motion, variant: Text, is_approved: Bool = false }

type World {
  team: Team,
  signers: List<Signer>,
  rows: List<Row> = [],
  editions: List<List<Row>> = [],
}

fn World.pick(self, pick: Pick) -> Row? {
  if @rows.is_empty() { none } else { @rows[pick % @rows.size] }
}

fn World.forget(edit self, is_gone: fn(Row) -> Bool) {
  @rows.retain(row => not is_gone(row))
  for edit edition in @editions { edition.retain(row => not is_gone(row)) }
}

fn World.decide(edit self, pick: Pick, is_approved: Bool) {
  picked = @pick(pick) else return
  review = if is_approved { "approved" } else { "rejected" }
  expect review_as(@team.editor, picked.variant, review, [picked.id]).status() == 204
  for edit row in @rows {
    if row.id == picked.id { row.is_approved = is_approved }
  }
}

fn World.take_step(edit self, step: Step) {
  match step {
    :record(person, motion) => {
      recorded = @team.record(@signers[Int(person)], "agua w chin {motion}")
      expect @rows.all(row => row.motion != motion or row.variant == recorded.variant)
      expect @rows.any(row => row.motion == motion)
        or @rows.all(row => row.variant != recorded.variant)
      @rows.push(Row { id: recorded.id, person, motion, variant: recorded.variant })
    }
    :approve(pick) => @decide(pick, true)
    :reject(pick) => @decide(pick, false)
    :merge(first, second) => if @pick(first) is some(kept) and @pick(second) is some(absorbed) {
      status = merge_as(@team.editor, kept.variant, absorbed.variant).status()
      expect status == if kept.variant == absorbed.variant { 400 } else { 204 }
      for edit row in @rows {
        if row.variant == absorbed.variant { row.variant = kept.variant }
      }
    }
    :split(pick) => if @pick(pick) is some(picked) {
      reply = split_as(@team.editor, picked.variant, "w chin {picked.motion}")
      is_merged = @rows.any(row => row.variant == picked.variant and row.motion != picked.motion)
      expect reply.status() == if is_merged { 201 } else { 409 }
      for edit row in @rows {
        if is_merged and row.motion == picked.motion { row.variant = reply.text_at("id") }
      }
    }
    :release => {
      @editions.push(@rows.filter(row => row.is_approved))
      expect @team.release() == @editions.size
    }
    :withdraw_one(pick) => if @pick(pick) is some(picked) {
      client = @signers[Int(picked.person)].client
      expect client.delete("/me/observations/{picked.id}").status() == 204
      @forget(row => row.id == picked.id)
    }
    // They consent again at once, which mustn't bring anything back.
    :withdraw_all(person) => {
      signer = @signers[Int(person)]
      expect signer.client.delete("/me/consent").status() == 204
      _ = signer.client.put("/me/consent", "")
      _ = note_profile(
        @team.researcher,
        signer.id,
        person.name,
        community_of(person),
        age_of(person),
      )
      @forget(row => row.person == person)
    }
    :crash => {
      kill()
      start([])
    }
  }
}

data SentExample { id: Text }

data SentVariant {
  id: Text,
  signers: Int,
  communities: List<Text>,
  age_groups: List<Text>,
  examples: List<SentExample>,
}

data SentEntry { established: List<SentVariant>, isolated: List<SentVariant> }
data SentPage is Json { items: List<SentEntry> }

fn expected_variant(id: Str, edition: [Row]) -> SentVariant {
  rows = edition.filter(row => row.variant == id)
  people = Person.all.filter(person => rows.any(row => row.person == person))
  communities: List<Text> = ["managua", "rivas"]
  ages: List<Text> = ["1970s", "1990s"]
  SentVariant {
    id,
    signers: people.size,
    communities: communities.filter(name => people.count(each => community_of(each) == name) >= 3),
    age_groups: ages.filter(name => people.count(each => age_of(each) == name) >= 3),
    examples: rows.map(row => row.id).sorted().map(each => SentExample { id: each }),
  }
}

fn World.compare(self) {
  for at, edition in @editions {
    ids = Set.of(edition.map(row => row.variant)).keys().sorted()
    variants = ids.map(id => expected_variant(id, edition)).sorted_by(variant => -variant.signers)
    expected = SentEntry {
      established: variants.filter(variant => variant.signers >= 3),
      isolated: variants.filter(variant => variant.signers < 3),
    }

    sent = json.decode<SentPage>(anonymous().get("/editions/{at + 1}/entries").body).items
    expect if edition.is_empty() { sent.is_empty() } else { sent == [expected] }
  }
}

test "every edition agrees with a plain model" (motions: [Motion; 5], steps: Steps) with scenarios {
  set_time_limit(5m)
  with_server(() => {
    team = hire_team()
    signers =
      Person.all.map(person => team.enroll(person.name, community_of(person), age_of(person)))
    var world = World { team, signers }

    // Starting from a published entry puts its labels within a step or two of their limit.
    for at, person in Person.all {
      world.take_step(:record(person, motions[at]))
      world.take_step(:approve(at))
    }

    for step in [Step.release][..] + steps + [Step.release] {
      world.take_step(step)
      world.compare()
    }
  })
}
