import server/scenarios { anonymous, kill, start }
import ./scenes { SixSigners, note_profile, publish_six_signers, read_pages, with_server }

fn listed(query: Str = "", edition: Int = 1, from: Str = "") -> List<Text> {
  items = read_pages<Item>("/editions/{edition}/inventory?{query}", from)
  items.map(item => "{item.kind} {item.value} {item.signs} {item.pairs}")
}

test "the inventory counts each value's signs and pairs" with scenarios {
  with_server(() => {
    _ = publish_six_signers()
    for query in ["", "limit=1", "kind="] {
      expect listed(query) == [
        "handshape b 1 2",
        "handshape w 3 2",
        "location cheek 1 1",
        "location chin 3 1",
        "movement tap 4 0",
        "community león 2 1",
        "community managua 3 2",
        "age_group 1980s 3 2",
        "age_group 1990s 2 1",
      ]
    }

    expect listed("kind=location") == ["location cheek 1 1", "location chin 3 1"]
    of_pairs = anonymous().get("/editions/1/minimal-pairs?limit=1").text_at("next")
    for query in ["kind=gloss", "limit=0", "from=b", "from={of_pairs}"] {
      expect anonymous().get("/editions/1/inventory?{query}").status() == 400
    }

    expect anonymous().get("/editions/2/inventory").status() == 404
  })
}

test "a withdrawal takes values from the inventory, even the one that a page ended on"
    with scenarios {
  with_server(() => {
    SixSigners { signers, .. } = publish_six_signers()
    (after_b, after_w) = (
      anonymous().get("/editions/1/inventory?limit=1").text_at("next"),
      anonymous().get("/editions/1/inventory?limit=2").text_at("next"),
    )
    expect signers[2].client.delete("/me/consent").status() == 204
    left: List<Text> = [
      "handshape w 2 0",
      "location cheek 1 1",
      "location chin 1 1",
      "movement tap 2 0",
      "community león 2 1",
      "age_group 1990s 2 1",
    ]
    expect listed() == left and listed(from: after_b) == left and listed(from: after_w) == left[1..]

    kill()
    start([])
    expect listed() == left
  })
}

test "a corrected profile takes a label from the inventory" with scenarios {
  with_server(() => {
    SixSigners { team, signers } = publish_six_signers()
    expect note_profile(team.editor, signers[5].id, "code of flor", "managua", "1990s").status()
      == 204
    expect listed("kind=community") == ["community managua 3 2"]
  })
}

test "a stricter edition's inventory has only what it confirms" with scenarios {
  with_server(() => {
    SixSigners { team, signers } = publish_six_signers()
    for signer in signers[3..] { _ = team.publish(signer, "sol b chin circle") }
    expect team.release() == 2
    expect team.editor.post("/editions", `{"title":"Strict","min_signers":4}`).status() == 201
    expect listed(edition: 3) == ["handshape w 1 0", "location chin 1 0", "movement tap 1 0"]
  })
}
