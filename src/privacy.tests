// Each scene runs in two worlds that differ only in who signed, or in a signer's profile. It fails
// if any route sends a reader or another contributor anything different.
import server/scenarios { Reply, anonymous }
import server/two_worlds
import ./scenes { Signer, Team, correct_as, hire_team, merge_as, note_profile, with_server }

// "agua" is established, with labels that have just enough signers. "madre" is an isolated example
// that makes a pair with it. Di is the only signer from León, or from the 1970s.
fn publish_others(team: Team) -> Signer {
  for name in ["bo", "cy", "fe"] { _ = team.publish(team.enroll(name), "agua w chin tap") }
  di = team.enroll("di", community: "león", age: "1970s")
  for sign in ["agua w chin tap", "madre b chin tap"] { _ = team.publish(di, sign) }
  di
}

// Searches by each label that either world has, in small pages, and for the pairs of each sign.
fn searches() -> List<Text> {
  communities = ["managua", "le%C3%B3n", "rivas"].map(name => "community={name}")
  ages = ["1970s", "1980s", "2000s"].map(name => "age_group={name}")
  filters = (communities + ages).flat_map(label => ["{label}&limit=1", "{label}&gloss=agua"])
  filters.map(filter => "/editions/1/entries?{filter}")
    + ["w", "b"].map(shape => "/editions/1/pairs?handshape={shape}&location=chin&movement=tap")
}

// Reads the lists of confirmed signs, in small pages and by each label that either world has.
fn lists() -> List<Text> {
  labels = ["community=managua", "community=le%C3%B3n", "age_group=1970s", "age_group=1980s"]
  labels.map(label => "/editions/1/minimal-pairs?{label}&limit=1")
    + ["limit=1", "kind=community", "kind=age_group"].map(query => "/editions/1/inventory?{query}")
}

fn publish_and_release(team: Team, signer: Signer, signs: [Str]) -> Reply {
  for sign in signs { _ = team.publish(signer, sign) }
  team.editor.post("/editions", `{"title":"First"}`)
}

// Ann joins before the others and Zoe after them, so an order that follows signers would differ.
test "readers can't tell who signed a published example" with scenarios {
  set_time_limit(5m)
  two_worlds.run(with_server, worlds => {
    team = hire_team()
    ann = team.enroll("ann", community: "león", age: "1970s")
    di = publish_others(team)
    zoe = team.enroll("zoe", community: "rivas", age: "2000s")
    signs = ["agua w chin tap", "madre b chin tap", "zorro w chin circle"]
    _ = worlds.secretly_either(
      owner: ann.client,
      outsiders: [di.client, anonymous()],
      () => publish_and_release(team, ann, signs),
      () => publish_and_release(team, zoe, signs),
    )
    worlds.also_get(searches() + lists())
  })
}

test "readers can't tell that two variants have a signer in common" with scenarios {
  set_time_limit(5m)
  gloss = each("agua", "zorro")
  two_worlds.run(with_server, worlds => {
    team = hire_team()
    ann = team.enroll("ann")
    di = publish_others(team)
    _ = worlds.secretly_either(
      owner: ann.client,
      outsiders: [anonymous()],
      () => publish_and_release(team, ann, ["{gloss} w chin circle"]),
      () => publish_and_release(team, di, ["{gloss} w chin circle"]),
    )
    worlds.also_get(searches() + lists())
  })
}

// In one world Ann is alone in her groups. In the other she leaves a label one signer short, or
// adds to one that has enough already.
test "readers can't tell a signer's community or age group" with scenarios {
  set_time_limit(5m)
  (community, age) = each(("león", "1970s"), ("managua", "1980s"))
  two_worlds.run(with_server, worlds => {
    team = hire_team()
    ann = team.enroll("ann", community: "granada", age: "1950s")
    di = publish_others(team)
    _ = publish_and_release(team, ann, [
      "agua w chin tap",
      "madre b chin tap",
      "zorro w chin circle",
    ])
    _ = worlds.secretly_either(
      owner: ann.client,
      outsiders: [di.client, anonymous()],
      () => note_profile(team.editor, ann.id, "code of ann", "rivas", "2000s"),
      () => note_profile(team.editor, ann.id, "another code", community, age),
    )
    worlds.also_get(searches() + lists())
  })
}

// The search index has this example, though no edition does. It would give León its third signer.
test "readers can't tell that an example awaits the next edition" with scenarios {
  set_time_limit(5m)
  sign = each("agua w chin tap", "leche b chin tap", "zorro b chin tap")
  two_worlds.run(with_server, worlds => {
    team = hire_team()
    ann = team.enroll("ann", community: "león", age: "1970s")
    di = publish_others(team)
    zoe = team.enroll("zoe", community: "león", age: "1970s")
    _ = publish_and_release(team, zoe, ["agua w chin tap"])
    _ = worlds.secretly(owner: ann.client, outsiders: [di.client, anonymous()], () => {
      _ = team.publish(ann, sign)
      ann.client.get("/me/observations")
    })

    worlds.also_get(searches() + lists())
  })
}

// The new spelling is before the old one, or among the edition's own.
test "readers can't tell that a gloss has been corrected since their edition" with scenarios {
  set_time_limit(5m)
  gloss = each("abeja", "agua")
  two_worlds.run(with_server, worlds => {
    team = hire_team()
    ann = team.enroll("ann")
    di = publish_others(team)
    variant = team.publish(ann, "leche y chin tap").variant
    _ = team.release()
    _ = worlds.secretly(
      owner: ann.client,
      outsiders: [di.client, anonymous()],
      () => correct_as(team.editor, variant, gloss),
    )
    worlds.also_get(searches() + lists() + ["/editions/1/entries?limit=1"])
  })
}

// In one world, Di signs both sides of each pair. In the other, Ann signs "vino" in her place.
// The third form of "vino" is merged with the others, and has too few signers to be confirmed.
test "readers can't tell who confirmed a sign, or that a pair has a signer in common"
    with scenarios {
  set_time_limit(5m)
  two_worlds.run(with_server, worlds => {
    team = hire_team()
    ann = team.enroll("ann", community: "granada", age: "1950s")
    di = publish_others(team)
    for name in ["gus", "hal"] {
      signer = team.enroll(name)
      kept = team.publish(signer, "vino w cheek tap").variant
      for sign in ["vino y chin tap", "vino v chin tap"] {
        absorbed = team.publish(signer, sign).variant
        if absorbed != kept { expect merge_as(team.editor, kept, absorbed).status() == 204 }
      }
    }

    signs = ["vino w cheek tap", "vino y chin tap"]
    _ = worlds.secretly_either(
      owner: ann.client,
      outsiders: [anonymous()],
      () => publish_and_release(team, ann, signs),
      () => publish_and_release(team, di, signs),
    )
    expect anonymous().get("/editions/1/minimal-pairs").int_at("items.size") == 2
    worlds.also_get(searches() + lists())
  })
}

// Ids that rose with time would show which examples came from one sitting.
test "published ids don't follow the order of recording" with scenarios {
  with_server(() => {
    team = hire_team()
    ann = team.enroll("ann")
    recorded = List.filled_by(20, at => team.record(ann, "word{at} w chin tap"))
    expect not recorded.map(each => each.id).is_sorted()
    expect not recorded.map(each => each.variant).is_sorted()
  })
}
