// Each row is a variant, a signer, a community and an age group.
fn entry_of(rows: [Str], min_signers: MinSigners = 3) -> Entry {
  var evidence = List<Evidence>()
  for at, row in rows {
    [variant, signer, community, age_group] = row.words().list() else panic("a row has four words")
    form = Form { handshape: "w", location: "chin", movement: "tap" }
    example = Example { id: "{at}", form, note: "" }
    evidence.push(Evidence { example, variant, signer, community, age_group })
  }

  entry("agua", evidence, min_signers)
}

expect entry_of([]) == Entry { gloss: "agua", established: [], isolated: [] }

test "a signer counts once, however often they're recorded" {
  shown = entry_of(["v ann león 80s", "v bo león 80s", "v ann león 80s", "v ann león 80s"])
  expect shown.established == []
  expect shown.isolated[0].signers == 2 and shown.isolated[0].examples.size == 4
  expect shown.isolated[0].communities == [] and shown.isolated[0].age_groups == []
}

test "each label needs its own signers" {
  rows = ["v ann león 80s", "v bo león 90s", "v cy león 90s", "v di rivas 90s", "v di rivas 90s"]
  variant = entry_of(rows).established[0]
  expect variant.signers == 4 and variant.communities == ["león"] and variant.age_groups == ["90s"]

  stricter = entry_of(rows, min_signers: 4).established[0]
  expect stricter.communities == [] and stricter.age_groups == []
}

test "one variant's signers don't support another, and ties are in a fixed order" {
  shown = entry_of(["z ann león 80s", "y bo león 80s", "x cy león 80s", "z di león 80s"])
  expect shown.established == []
  expect shown.isolated.map(variant => variant.id) == ["z", "x", "y"]
  expect shown.isolated.all(variant => variant.communities == [])
}
