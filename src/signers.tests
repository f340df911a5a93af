import server/scenarios
import ./scenes { consenting, hire_team, log_in, note_profile, set_role, sign_up, with_server }

test "a signer is noted only while they consent" with scenarios {
  with_server(() => {
    team = hire_team()
    ann = sign_up("ann")
    id = ann.get("/me").text_at("id")
    expect team.researcher.get("/signers").int_at("items.size") == 0
    expect note_profile(team.researcher, id, "P1", "León", "1980s").status() == 404

    _ = ann.put("/me/consent", "")
    expect note_profile(team.researcher, id, "P1", " ", "1980s").text_at("field") == "community"
    expect note_profile(team.researcher, id, "P1", "León", "1980s").status() == 204
    expect team.researcher.get("/signers").text_at("items.0.name") == "ann"
    expect ann.get("/me").text_at("profile.community") == "león"

    _ = ann.delete("/me/consent")
    expect team.researcher.get("/signers").int_at("items.size") == 0
    _ = ann.put("/me/consent", "")
    expect ann.get("/me").json_at("profile") == "null"
  })
}

test "one person can't be enrolled under two accounts" with scenarios {
  with_server(() => {
    team = hire_team()
    (first, second) = (consenting("ann"), consenting("anita"))
    expect note_profile(team.researcher, first.id, "P1", "León", "1980s").status() == 204
    again = note_profile(team.researcher, second.id, " p1", "León", "1980s")
    expect again.status() == 409 and again.text_at("error") == "code_taken"
  })
}

// Text that's pasted from a spreadsheet or a web page often has a character like these.
test "an invisible character doesn't make a second participant code" with scenarios {
  pasted = each("\u{feff}P1", "P1\u{200b}", "P\u{ad}1")
  with_server(() => {
    team = hire_team()
    (first, second) = (consenting("ann"), consenting("anita"))
    expect note_profile(team.researcher, first.id, "P1", "León", "1980s").status() == 204
    expect note_profile(team.researcher, second.id, pasted, "León", "1980s").status() == 409
  })
}

test "only an editor corrects a profile" with scenarios {
  with_server(() => {
    team = hire_team()
    ann = team.enroll("ann")
    expect note_profile(team.researcher, ann.id, "code of ann", "Managua", "1980s").status() == 204
    expect note_profile(team.researcher, ann.id, "code of ann", "León", "1980s").status() == 403
    expect note_profile(team.editor, ann.id, "code of ann", "León", "1980s").status() == 204
    expect ann.client.get("/me").text_at("profile.community") == "león"
  })
}

test "a researcher who loses the role can't see signers" with scenarios {
  with_server(() => {
    team = hire_team()
    expect team.researcher.get("/signers").status() == 200
    expect set_role(team.editor, "researcher", "contributor").status() == 403
    expect set_role(team.admin, "researcher", "contributor").status() == 204
    expect team.researcher.get("/signers").status() == 403
  })
}

test "anyone who could join can be given a role, and lose it" with scenarios {
  name = each("ana", "ana@example.com", "Ana.María")
  with_server(() => {
    (admin, ana) = (log_in("admin"), sign_up(name))
    expect set_role(admin, name, "researcher").status() == 204
    expect ana.get("/signers").status() == 200
    expect set_role(admin, name, "contributor").status() == 204
    expect ana.get("/signers").status() == 403
  })
}
