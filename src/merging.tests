import server/scenarios
import ./scenes { hire_team, merge_as, split_as, with_server }

test "a similar variant is suggested, and stays apart until an editor merges it" with scenarios {
  with_server(() => {
    team = hire_team()
    ann = team.enroll("ann")
    (tap, circle) = (team.record(ann, "agua w chin tap"), team.record(ann, "agua w chin circle"))
    for sign in ["agua w chin circle", "agua y chest tap", "leche y chin tap"] {
      _ = team.record(ann, sign)
    }

    similar = team.researcher.get("/variants/{tap.variant}/similar")
    expect similar.int_at("items.size") == 1
    expect similar.text_at("items.0.variant") == circle.variant
    expect similar.text_at("items.0.differs_in") == "movement"

    expect merge_as(team.researcher, tap.variant, circle.variant).status() == 403
    expect team.editor.get("/variants/{tap.variant}").int_at("observations.size") == 1

    expect merge_as(team.editor, tap.variant, circle.variant).status() == 204
    expect team.editor.get("/variants/{tap.variant}").int_at("observations.size") == 3
    expect team.editor.get("/variants/{circle.variant}").status() == 404
    expect team.editor.get("/variants/{tap.variant}/similar").int_at("items.size") == 0
    expect team.record(ann, "agua w chin circle").variant == tap.variant
  })
}

test "a merge needs two variants of one gloss" with scenarios {
  with_server(() => {
    team = hire_team()
    ann = team.enroll("ann")
    (water, milk) = (team.record(ann, "agua w chin tap"), team.record(ann, "leche w chin tap"))
    expect merge_as(team.editor, water.variant, milk.variant).status() == 409
    expect merge_as(team.editor, water.variant, water.variant).status() == 400
    expect merge_as(team.editor, water.variant, "missing").status() == 404
  })
}

test "a split undoes a merge" with scenarios {
  with_server(() => {
    team = hire_team()
    ann = team.enroll("ann")
    (tap, circle) = (team.record(ann, "agua w chin tap"), team.record(ann, "agua w chin circle"))
    expect split_as(team.editor, tap.variant, "w chin tap").status() == 409

    _ = merge_as(team.editor, tap.variant, circle.variant)
    expect split_as(team.editor, tap.variant, "y chin tap").status() == 409
    parted = split_as(team.editor, tap.variant, "w chin circle").text_at("id")
    expect team.editor.get("/variants/{parted}").text_at("observations.0.id") == circle.id
    expect team.editor.get("/variants/{tap.variant}").int_at("observations.size") == 1
    expect team.record(ann, "agua w chin circle").variant == parted
  })
}
