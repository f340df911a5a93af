import server/scenarios { anonymous, kill, start }
import ./scenes { SixSigners, note_profile, publish_six_signers, read_pages, with_server }

fn Side.words(self) -> Text {
  "{@gloss} {@form.handshape} {@form.location} {@form.movement} ({@signers})"
}

fn Pair.words(self) -> Text {
  "{@a.words()}, {@b.words()}: {@differs_in} [{(@communities + @age_groups).join(" ")}]"
}

fn listed(query: Str = "", edition: Int = 1, from: Str = "") -> List<Text> {
  read_pages<Pair>("/editions/{edition}/minimal-pairs?{query}", from).map(pair => pair.words())
}

const first = "agua w chin tap (6), madre b chin tap (3): handshape [managua 1980s]"
const second = "agua w chin tap (6), vino w cheek tap (3): location [león 1990s]"
const third = "madre b chin tap (3), vino w chin tap (3): handshape [managua 1980s]"

test "an edition's minimal pairs are listed in order, and can be filtered" with scenarios {
  with_server(() => {
    _ = publish_six_signers()
    for query in ["", "limit=1", "gloss=&differs_in="] {
      expect listed(query) == [first, second, third]
    }

    expect listed("gloss=VINO") == [second, third]
    expect listed("gloss=vino&location=chin") == [third]
    expect listed("community=le%C3%B3n") == [second]
    expect listed("differs_in=handshape&handshape=w") == [first, third]
    expect listed("gloss=madre&handshape=w") == []

    for query in ["differs_in=palm", "limit=0", "limit=201", "gloss=%00", "from=agua", "from=e30"] {
      expect anonymous().get("/editions/1/minimal-pairs?{query}").status() == 400
    }

    expect anonymous().get("/editions/2/minimal-pairs").status() == 404
  })
}

test "a withdrawal between pages takes its pairs, and the rest go on" with scenarios {
  with_server(() => {
    SixSigners { signers, .. } = publish_six_signers()
    from = anonymous().get("/editions/1/minimal-pairs?limit=1").text_at("next")
    expect signers[2].client.delete("/me/consent").status() == 204
    left = "agua w chin tap (5), vino w cheek tap (3): location [león 1990s]"
    expect listed("limit=1", from: from) == [left]
    expect listed() == [left]

    kill()
    start([])
    expect listed() == [left] and listed(from: from) == [left]
    expect anonymous().get("/editions/1/entries?gloss=madre").json_at("items.0.isolated.0.forms")
      == "[]"
  })
}

test "a corrected profile takes a pair's label, and leaves the pair" with scenarios {
  with_server(() => {
    SixSigners { team, signers } = publish_six_signers()
    expect note_profile(team.editor, signers[5].id, "code of flor", "managua", "1990s").status()
      == 204
    expect listed() == [first, second.replace("león ", ""), third]
    expect listed("community=le%C3%B3n") == []
  })
}

test "each edition has its own pairs, by its own threshold" with scenarios {
  with_server(() => {
    SixSigners { team, signers } = publish_six_signers()
    for signer in signers[3..] { _ = team.publish(signer, "sol b chin circle") }
    expect team.release() == 2
    expect team.editor.post("/editions", `{"title":"Strict","min_signers":4}`).status() == 201

    unlabelled = "madre b chin tap (3), sol b chin circle (3): movement []"
    expect listed(edition: 1) == [first, second, third]
    expect listed(edition: 2) == [first, second, unlabelled, third]
    expect listed(edition: 3) == []
  })
}

// ## Pages of generated signs

fn one_of(first_term: Term, second_term: Term, is_first: Bool) -> Term {
  if is_first { first_term } else { second_term }
}

// Each sign is drawn as five bits. A term that begins with another has to come after it.
fn confirmed_from(drawn: [[Bool; 5]]) -> List<ConfirmedSign> {
  distinct = Set.of(drawn.map(bits => Sign {
    gloss: if bits[0] { one_of("a", "a b", bits[1]) } else { one_of("z", "ñ\"", bits[1]) },
    form: Form {
      handshape: one_of("b", "b1", bits[2]),
      location: one_of("chin", "b", bits[3]),
      movement: one_of("tap", "b", bits[4]),
    },
  }))

  distinct.keys().sorted().map(sign => {
    ConfirmedSign { sign, variant: sign.gloss, signers: 3, communities: [], age_groups: [] }
  })
}

const everything = Filter {
  query: Query { gloss: none, pattern: Pattern {}, community: none, age_group: none },
  differs_in: none,
}

type Drawn = List<[Bool; 5]> where it.size <= 20
type Few = Int where 1 <= it <= 4

test "whatever is withdrawn between pages, each pair that remains is listed once" (
  drawn: Drawn,
  withdrawn: List<u8>,
  limit: Few,
) {
  var confirmed = confirmed_from(drawn), seen = List<Place>(), from = "", pages = 0
  loop {
    page = find(confirmed, everything, paging.read_cursor<Place>(from), limit)
    expect page.items.size <= limit
    seen.append(page.items.map(pair => pair.place()))
    from = page.next else break
    if withdrawn.get(pages) is some(pick) and not confirmed.is_empty() {
      _ = confirmed.remove(pick % confirmed.size)
    }

    pages += 1
  }

  expect seen.is_sorted() and Set.of(seen).size == seen.size
  for a in confirmed {
    for b in confirmed {
      (one, other) = (a.sign.form, b.sign.form)
      same = [
        one.handshape == other.handshape,
        one.location == other.location,
        one.movement == other.movement,
      ]
      is_pair = a.sign.gloss < b.sign.gloss and same.count(is_same => is_same) == 2
      expect seen.has(Place { a: a.sign, b: b.sign }) == is_pair
    }
  }
}
