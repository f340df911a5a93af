import json
import tasks
import server/members
import server/scenarios { TestClient, anonymous, kill, start }
import ./scenes {
  ThreeSigners, log_in, pages_of, publish_three_signers, set_role, sign_up, with_server,
}
import ./state { database }

data Listed is json.Json { name: Text, role: Text }

// Returns each member in the list of roles, as in "bea: admin".
fn list_roles(admin: TestClient, limit: Int = 50) -> List<Text> {
  pages = pages_of<Listed>(admin, "/roles?limit={limit}")
  expect pages.all(page => page.size <= limit)
  pages.flatten().map(member => "{member.name}: {member.role}")
}

test "only an admin lists the roles, and no contributor is listed" with scenarios {
  with_server(() => {
    ThreeSigners { team, ana, .. } = publish_three_signers()
    expect set_role(team.admin, "bea", "admin").status() == 204
    for limit in [1, 3, 50] {
      expect list_roles(team.admin, limit)
        == ["admin: admin", "researcher: researcher", "editor: editor", "bea: admin"]
    }

    for client in [team.editor, team.researcher, ana.client] {
      expect client.get("/roles").status() == 403
    }

    expect anonymous().get("/roles").status() == 401
    expect team.admin.get("/roles?limit=0").status() == 400
  })
}

test "the list of roles goes on after a member who has since left" with scenarios {
  with_server(() => {
    ThreeSigners { team, .. } = publish_three_signers()
    from = team.admin.get("/roles?limit=2").text_at("next")
    expect team.researcher.delete("/me").status() == 204
    rest = team.admin.get("/roles?from={from}")
    expect rest.json_at("items") == `[{"name":"editor","role":"editor"}]`
  })
}

test "a demoted admin's token loses its role at once, and their examples stay" with scenarios {
  with_server(() => {
    ThreeSigners { team, bea, .. } = publish_three_signers()
    expect set_role(team.admin, "bea", "admin").status() == 204
    as_admin = log_in("bea")
    expect as_admin.get("/signers").status() == 200
    me = as_admin.get("/me").body

    expect set_role(team.admin, "bea", "contributor").status() == 204
    for client in [as_admin, bea.client] {
      expect client.get("/signers").status() == 403
      expect set_role(client, "admin", "contributor").status() == 403
      expect client.get("/me").status() == 200 and client.get("/me").body == me
    }

    expect list_roles(team.admin) == ["admin: admin", "researcher: researcher", "editor: editor"]
    expect anonymous().get("/editions/1/entries").int_at("items.0.established.0.signers") == 3
  })
}

test "an admin can't change their own role, however they spell their name" with scenarios {
  with_server(() => {
    (admin, bea) = (log_in("admin"), sign_up("bea"))
    expect set_role(admin, "bea", "admin").status() == 204
    for (client, name) in [(bea, "bea"), (bea, "BEA"), (admin, "admin")] {
      for role in Role.all {
        refused = set_role(client, name, role.name)
        expect refused.status() == 403 and refused.text_at("message").contains("another admin")
      }
    }
  })
}

test "a restart doesn't restore the admin from the settings" with scenarios {
  with_server(() => {
    (admin, bea) = (log_in("admin"), sign_up("bea"))
    expect set_role(admin, "bea", "admin").status() == 204
    expect set_role(bea, "admin", "researcher").status() == 204

    kill()
    start([])
    login = anonymous().post("/login", "name=admin&password=admin+password", :form)
    expect login.int_at("role") == Role.researcher.rank
    for client in [admin, log_in("admin")] {
      expect client.get("/signers").status() == 200
      expect set_role(client, "bea", "contributor").status() == 403
    }
  })
}

fn is_admin(client: TestClient) -> Bool { client.get("/roles").status() == 200 }

// Makes these members admins, and has each demote the next at the same moment. The last one demotes
// the first. Returns each request's status.
fn demote_in_a_ring(admins: [TestClient]) -> List<Int> {
  for other in admins[1..] {
    expect set_role(admins[0], other.name, "admin").status() == 204
  }

  simulate(only: [], () => tasks.map_index(admins.size, at => {
    set_role(admins[at], admins[(at + 1) % admins.size].name, "contributor").status()
  }))
}

test "of two admins who demote each other at once, one wins" with scenarios {
  with_server(() => {
    admins = [log_in("admin"), sign_up("bea")]
    statuses = demote_in_a_ring(admins)
    expect statuses.sorted() == [204, 403]
    for at, admin in admins { expect is_admin(admin) == (statuses[at] == 204) }
  })
}

test "three admins who demote each other at once leave an admin" with scenarios {
  with_server(() => {
    admins = [log_in("admin"), sign_up("bea"), sign_up("carla")]
    statuses = demote_in_a_ring(admins)
    expect statuses.all(status => status is 204 | 403)
    left = admins.count(admin => is_admin(admin))
    expect left >= 1 and left == statuses.count(status => status == 403)
  })
}

// ## The last admin

fn expect_last_admin(client: TestClient) {
  refused = client.delete("/me")
  expect refused.status() == 409 and refused.text_at("error") == "last_admin"
  expect is_admin(client)
}

test "the last admin can withdraw consent, but can't delete their account" with scenarios {
  with_server(() => {
    ThreeSigners { team, bea, .. } = publish_three_signers()
    expect team.admin.put("/me/consent", "").status() == 204
    expect_last_admin(team.admin)
    expect team.admin.get("/me").json_at("consented_at") != "null"
    expect team.admin.delete("/me/consent").status() == 204

    expect set_role(team.admin, "bea", "admin").status() == 204
    expect team.admin.delete("/me").status() == 204
    paths = ["/me", "/me/observations", "/editions/1/entries"]
    held = paths.map(path => bea.client.get(path).body)
    expect_last_admin(bea.client)
    expect paths.map(path => bea.client.get(path).body) == held
    expect bea.client.get("/me/observations").int_at("items.size") == 1
  })
}

test "of two admins who leave at once, one stays" with scenarios {
  with_server(() => {
    admins = [log_in("admin"), sign_up("bea")]
    expect set_role(admins[0], "bea", "admin").status() == 204
    statuses = simulate(only: [], () => tasks.map_index(2, at => admins[at].delete("/me").status()))
    expect statuses.sorted() == [204, 409]
    for at, admin in admins { expect is_admin(admin) == (statuses[at] == 409) }
  })
}

test "an admin who leaves while demoting the other leaves an admin" with scenarios {
  with_server(() => {
    (admin, bea) = (log_in("admin"), sign_up("bea"))
    expect set_role(admin, "bea", "admin").status() == 204
    statuses = simulate(only: [], () => tasks.map_index(2, task => match task {
      0 => admin.delete("/me").status()
      else => set_role(admin, "bea", "contributor").status()
    }))

    expect statuses == [204, 401] or statuses == [409, 204]
    expect is_admin(if statuses[0] == 204 { bea } else { admin })
  })
}

// Bea's request may be let in while she's a contributor, and be saved once she's the only admin.
test "someone who becomes the last admin while they're leaving stays" with scenarios {
  with_server(() => {
    (admin, bea) = (log_in("admin"), sign_up("bea"))
    statuses = simulate(only: [], () => tasks.map_index(2, task => {
      if task == 0 {
        return bea.call("DELETE", "/me", `{"password":"bea password"}`).status()
      }

      expect set_role(admin, "bea", "admin").status() is 204 | 404
      admin.delete("/me").status()
    }))

    expect statuses.sorted() == [204, 409]
    expect is_admin(if statuses[0] == 204 { admin } else { bea })
  })
}

type Roles = List<Role> where it.size <= 12
type Few = Int where 1 <= it <= 5

test "another admin is found, however the batches fall" (others: Roles, batch_size: Few) {
  var setup = saved_state.fake_tx("", Moment.epoch()), ids = List<Text>()
  for at, role in [Role.admin][..] + others {
    id = members.add_account(edit setup, "member{at}", members.no_password(), database).id
    members.set_role(edit setup, id, role.rank, members.allowed_by_app(), database)
    ids.push(id)
  }

  var tx = saved_state.fake_tx(ids[0], Moment.epoch(), Role.admin.rank)
  tx.members = setup.members
  expect has_other_admin(tx, batch_size) == others.has(:admin)
}
