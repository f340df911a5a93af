import server/scenarios { anonymous }
import ./scenes { hire_team, merge_as, with_server }

// Returns the glosses that a search of the first edition finds, from all of its pages.
fn glosses(query: Str) -> List<Text> {
  var found = List<Text>(), from = ""
  loop {
    page = anonymous().get("/editions/1/entries?{query}&from={from.percent_encode()}")
    for at in 0..page.int_at("items.size") { found.push(page.text_at("items.{at}.gloss")) }
    if page.json_at("next") == "null" { return found }
    from = page.text_at("next")
  }
}

test "an edition is searched by any of the features" with scenarios {
  with_server(() => {
    team = hire_team()
    ann = team.enroll("ann")
    signs = [
      "niño b head pat", "agua w chin tap", "agua y chest tap", "madre b chin tap", "ñu w head pat",
    ]
    for sign in signs { _ = team.publish(ann, sign) }
    _ = team.record(ann, "casa w chin tap")
    _ = team.release()
    _ = team.publish(ann, "leche w chin tap")

    expect glosses("") == ["agua", "madre", "niño", "ñu"]
    expect glosses("limit=1") == glosses("")
    expect glosses("handshape=W") == ["agua", "ñu"]
    expect glosses("location=chin") == ["agua", "madre"]
    expect glosses("movement=pat&limit=1") == ["niño", "ñu"]
    expect glosses("handshape=b&location=chin") == ["madre"]
    expect glosses("handshape=b&movement=pat") == ["niño"]
    expect glosses("location=chest&movement=tap") == ["agua"]
    expect glosses("handshape=w&location=chin&movement=tap") == ["agua"]
    expect glosses("gloss=agua&handshape=b") == []
    expect anonymous().get("/editions/1/entries?handshape=y").int_at("items.0.isolated.size") == 1
  })
}

test "a merged variant matches only by a form that someone signed" with scenarios {
  with_server(() => {
    team = hire_team()
    ann = team.enroll("ann")
    (chin, chest) = (team.publish(ann, "agua w chin tap"), team.publish(ann, "agua y chest tap"))
    _ = merge_as(team.editor, chin.variant, chest.variant)
    _ = team.release()
    expect glosses("handshape=y&location=chest") == ["agua"]
    expect glosses("gloss=agua&handshape=y&location=chin") == []
  })
}

test "a search by label finds only labels that are published" with scenarios {
  with_server(() => {
    team = hire_team()
    for name in ["ann", "bo", "cy"] { _ = team.publish(team.enroll(name), "agua w chin tap") }
    _ = team.publish(team.enroll("di", community: "Rivas", age: "2000s"), "agua w chin tap")
    _ = team.release()
    expect glosses("community=Managua&age_group=1980s") == ["agua"]
    expect glosses("community=rivas") == [] and glosses("age_group=2000s") == []
  })
}

// Returns the first edition's partners of "w chin tap", each as its gloss and the feature.
fn partners(filters: Str = "") -> List<Text> {
  page = anonymous().get("/editions/1/pairs?handshape=W&location=chin&movement=tap&{filters}")
  List.filled_by(page.int_at("items.size"), at => {
    "{page.text_at("items.{at}.gloss")} {page.text_at("items.{at}.differs_in")}"
  })
}

test "signs are paired when they differ in just one feature" with scenarios {
  with_server(() => {
    team = hire_team()
    (ann, bo) = (team.enroll("ann"), team.enroll("bo"))
    unpaired = ["agua w chin tap", "sed w chin tap", "casa b chest tap", "madre y head pat"]
    for sign in unpaired[..] + ["agua w chin circle", "madre b chin tap", "madre b chin tap"] {
      _ = team.publish(ann, sign)
    }

    _ = team.publish(bo, "vino w cheek tap")
    _ = team.record(ann, "padre b chin tap")
    _ = team.release()
    expect partners() == ["agua movement", "madre handshape", "vino location"]
    expect partners("differs_in=handshape") == ["madre handshape"]
    expect partners("limit=1&from=agua") == ["madre handshape"]

    _ = bo.client.delete("/me/consent")
    expect partners() == ["agua movement", "madre handshape"]
    expect anonymous().get("/editions/1/pairs?handshape=w&location=chin").status() == 400
  })
}
