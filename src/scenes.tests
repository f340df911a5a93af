// Steps that the scenes share. A scene runs the real server on a simulated network, disk and clock.
import json { Json }
import server/scenarios { Reply, TestClient, anonymous, as_user }
import ./main
import ./observations { Observation }
import ./paging { Page }
import ./signs { Form, Sign }
import ./state { State }
import ./terms { Term }

pub fn with_server(scene: fn()) {
  scenarios.run(main.main, settings: ["ADMIN_NAME=admin", "ADMIN_PASSWORD=admin password"], scene)
}

pub fn sign_up(name: Str) -> TestClient {
  as_user(name).with_login(anonymous().post("/join", "name={name}&password={name}+password", :form))
}

pub fn log_in(name: Str) -> TestClient {
  as_user(name)
    .with_login(anonymous().post("/login", "name={name}&password={name}+password", :form))
}

pub fn set_role(admin: TestClient, name: Str, role: Str) -> Reply {
  admin.put("/roles", json.object().put("name", name).put("role", role).finish())
}

pub data Team { admin: TestClient, researcher: TestClient, editor: TestClient }

pub fn hire_team(prefix: Str = "") -> Team {
  (researcher, editor) = (sign_up("{prefix}researcher"), sign_up("{prefix}editor"))
  admin = log_in("admin")
  expect set_role(admin, researcher.name, "researcher").status() == 204
  expect set_role(admin, editor.name, "editor").status() == 204
  Team { admin, researcher, editor }
}

pub data Signer { id: Text, client: TestClient }

pub fn consenting(name: Str) -> Signer {
  client = sign_up(name)
  expect client.put("/me/consent", "").status() == 204
  Signer { id: client.get("/me").text_at("id"), client }
}

pub fn note_profile(by: TestClient, signer: Str, code: Str, community: Str, age: Str) -> Reply {
  body = json.object().put("code", code).put("community", community).put("age_group", age)
  by.put("/signers/{signer}", body.finish())
}

// Returns a new signer who is ready to be recorded.
pub fn Team.enroll(self, name: Str, community: Str = "managua", age: Str = "1980s") -> Signer {
  signer = consenting(name)
  expect note_profile(@researcher, signer.id, "code of {name}", community, age).status() == 204
  signer
}

pub fn withdraw_as(by: TestClient, signer: Str, name: Str) -> Reply {
  by.call("DELETE", "/signers/{signer}/consent", json.object().put("name", name).finish())
}

// The two ways to withdraw have to do the same, so a scene can try each.
pub fn Team.withdraw(self, signer: Signer, by_editor: Bool) -> Reply {
  if by_editor { return withdraw_as(@editor, signer.id, signer.client.name) }
  signer.client.delete("/me/consent")
}

// `words` is a handshape, a location and a movement.
pub fn form_json(words: [Str]) -> json.Writer {
  json.object().put("handshape", words[0]).put("location", words[1]).put("movement", words[2])
}

// `sign` is a gloss and then a form, as in "agua w chin tap".
pub fn observe(by: TestClient, signer: Str, sign: Str, note: Str = "") -> Reply {
  words = sign.words().list()
  body = json.object().put("gloss", words[0]).object("form", form_json(words[1..]))
  by.post("/signers/{signer}/observations", body.put("note", note).finish())
}

pub data Recorded { id: Text, variant: Text }

pub fn Team.record(self, signer: Signer, sign: Str, note: Str = "") -> Recorded {
  reply = observe(@researcher, signer.id, sign, note)
  Recorded { id: reply.text_at("id"), variant: reply.text_at("variant") }
}

pub fn review_as(by: TestClient, variant: Str, review: Str, ids: List<Text>) -> Reply {
  body = json.object().put("review", review).put("observations", ids)
  by.post("/variants/{variant}/review", body.finish())
}

pub fn Team.approve(self, recorded: Recorded) {
  expect review_as(@editor, recorded.variant, "approved", [recorded.id]).status() == 204
}

pub fn merge_as(by: TestClient, variant: Str, absorb: Str) -> Reply {
  by.post("/variants/{variant}/merge", json.object().put("absorb", absorb).finish())
}

pub fn split_as(by: TestClient, variant: Str, form: Str) -> Reply {
  body = json.object().object("form", form_json(form.words().list()))
  by.post("/variants/{variant}/split", body.finish())
}

pub fn correct_as(by: TestClient, variant: Str, gloss: Str, join: Str? = none) -> Reply {
  var body = json.object().put("gloss", gloss)
  if join is some(id) { body = body.put("join", id) }
  by.put("/variants/{variant}/gloss", body.finish())
}

// Records an example and approves it for the next edition.
pub fn Team.publish(self, signer: Signer, sign: Str) -> Recorded {
  recorded = @record(signer, sign)
  @approve(recorded)
  recorded
}

// Returns the new edition's number.
pub fn Team.release(self) -> Int {
  @editor.post("/editions", `{"title":"Diccionario"}`).int_at("number")
}

pub data ThreeSigners { team: Team, ana: Signer, bea: Signer, carla: Signer }

// Edition 1 is out, where these three establish "agua" and both of its labels, with nobody to
// spare. Ana also has a pending example of "casa".
pub fn publish_three_signers() -> ThreeSigners {
  team = hire_team()
  signers = [("ana", "p01"), ("bea", "p02"), ("carla", "p03")].map(((name, code)) => {
    signer = consenting(name)
    expect note_profile(team.researcher, signer.id, code, "managua", "1980s").status() == 204
    _ = team.publish(signer, "agua w chin tap")
    signer
  })

  _ = team.record(signers[0], "casa b chest touch")
  expect team.release() == 1
  ThreeSigners { team, ana: signers[0], bea: signers[1], carla: signers[2] }
}

pub data SixSigners { team: Team, signers: List<Signer> }

// Edition 1 is out, where agua, madre and two forms of vino are confirmed. Ana, bea and carla are
// of Managua and the 1980s, and dora, eva and flor of León and the 1990s.
pub fn publish_six_signers() -> SixSigners {
  team = hire_team()
  signers = ["ana", "bea", "carla"].map(name => team.enroll(name))
    + ["dora", "eva", "flor"].map(name => team.enroll(name, community: "león", age: "1990s"))
  signed_by: List<(Str, List<Int>)> = [
    ("agua w chin tap", [0, 1, 2, 3, 4, 5]),
    ("agua v chin tap", [0, 0, 0]),
    ("casa b chin touch", [0, 1]),
    ("casa b chin rub", [2]),
    ("madre b chin tap", [0, 1, 2]),
    ("vino w cheek tap", [3, 4, 5]),
    ("vino w chin tap", [0, 1, 2]),
  ]

  variants =
    signed_by.map(((sign, who)) => who.map(at => team.publish(signers[at], sign))[0].variant)
  expect merge_as(team.editor, variants[2], variants[3]).status() == 204
  expect merge_as(team.editor, variants[5], variants[6]).status() == 204
  expect team.release() == 1
  SixSigners { team, signers }
}

// Follows a list's cursors to its end, and returns each page's items. `path` has to end in a query,
// and each item has to be just the JSON of a T.
pub fn pages_of<T: Json + Copy + Owned>(
  by: TestClient,
  path: Str,
  first_from: Str = "",
) -> List<List<T>> {
  var pages = List<List<T>>(), from = copy first_from
  loop {
    body = by.get("{path}&from={from.percent_encode()}").body
    page = json.decode_strict<Page<T>>(body)
    expect json.encode(page) == body
    pages.push(page.items)
    from = page.next else return pages
  }
}

// Returns all of a public list's items.
pub fn read_pages<T: Json + Copy + Owned>(path: Str, first_from: Str = "") -> List<T> {
  pages_of<T>(anonymous(), path, first_from).flatten()
}

// Adds that many of Ana's observations straight to a State, as a variant whose id is its handshape.
pub fn fill(edit state: State, gloss: Term, handshape: Term, count: Int) {
  sign = Sign { gloss, form: Form { handshape, location: "chin", movement: "tap" } }
  for _ in 0..count {
    id = "{state.observations.size()}"
    state.observations.insert(("ana", id), Observation(sign, "", Moment.epoch(), handshape))
  }
}
