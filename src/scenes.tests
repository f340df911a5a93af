// Steps that the scenes share. A scene runs the real server on a simulated network, disk and clock.
import json
import server/scenarios { Reply, TestClient, anonymous, as_user }
import ./main

pub fn with_server(scene: fn()) {
  scenarios.run(main.main, settings: ["ADMIN_NAME=admin", "ADMIN_PASSWORD=admin password"], scene)
}

pub fn sign_up(name: Str) -> TestClient {
  as_user(name).with_login(anonymous().post("/join", "name={name}&password={name}+password", :form))
}

pub fn log_in(name: Str) -> TestClient {
  as_user(name)
    .with_login(anonymous().post("/login", "name={name}&password={name}+password", :form))
}

pub fn set_role(admin: TestClient, name: Str, role: Str) -> Reply {
  admin.put("/roles", json.object().put("name", name).put("role", role).finish())
}

pub data Team { admin: TestClient, researcher: TestClient, editor: TestClient }

pub fn hire_team(prefix: Str = "") -> Team {
  (researcher, editor) = (sign_up("{prefix}researcher"), sign_up("{prefix}editor"))
  admin = log_in("admin")
  expect set_role(admin, researcher.name, "researcher").status() == 204
  expect set_role(admin, editor.name, "editor").status() == 204
  Team { admin, researcher, editor }
}

pub data Signer { id: Text, client: TestClient }

pub fn consenting(name: Str) -> Signer {
  client = sign_up(name)
  expect client.put("/me/consent", "").status() == 204
  Signer { id: client.get("/me").text_at("id"), client }
}

pub fn note_profile(by: TestClient, signer: Str, code: Str, community: Str, age: Str) -> Reply {
  body = json.object().put("code", code).put("community", community).put("age_group", age)
  by.put("/signers/{signer}", body.finish())
}

// Returns a new signer who is ready to be recorded.
pub fn Team.enroll(self, name: Str, community: Str = "managua", age: Str = "1980s") -> Signer {
  signer = consenting(name)
  expect note_profile(@researcher, signer.id, "code of {name}", community, age).status() == 204
  signer
}
