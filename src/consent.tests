import server/scenarios { day, kill, start, wait }
import ./scenes { sign_up, with_server }

test "consent is given and withdrawn, and survives a crash" with scenarios {
  with_server(() => {
    ann = sign_up("ann")
    expect ann.get("/me").json_at("consented_at") == "null"
    expect ann.put("/me/consent", "").status() == 204
    given_at = ann.get("/me").text_at("consented_at")

    kill()
    start([])
    wait(day)
    expect ann.put("/me/consent", "").status() == 204
    expect ann.get("/me").text_at("consented_at") == given_at

    expect ann.delete("/me/consent").status() == 204
    expect ann.get("/me").json_at("consented_at") == "null"
  })
}

test "an old session needs the password to delete the account" with scenarios {
  with_server(() => {
    ann = sign_up("ann")
    wait(day)
    expect ann.delete("/me").status() == 403
    expect ann.call("DELETE", "/me", `{"password":"ann password"}`).status() == 204
    expect ann.get("/me").status() == 401
  })
}
