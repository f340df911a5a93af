// The built server, as a script runs it and fills it.
import exec
import io
import json
import settings
import tasks
import web
import ./api { Joined, Recorded, check_status, longest, password, send, status_of }

// Ana signs each of these once, which is all that a signer may have.
pub const gloss_count = 10_000

// A long observation has the longest texts that are allowed.
pub type Length = short | long

pub data Person { name: Text, id: Text, client: web.Client }

pub type LiveServer {
  process: exec.Child,
  memory: Setting,
  url: Url,
  pub reader: web.Client,
  pub staff: web.Client,
}

fn start_server(memory: Setting) -> exec.Child {
  api.start([
    exec.EnvVar { name: "STET_MEMORY", value: memory },
    // so that a client can name its address
    exec.EnvVar { name: "STET_BEHIND_PROXY", value: "http" },
  ])
}

pub fn credentials(name: Str) -> Text {
  json.object().put("name", name).put("password", password).finish()
}

// Runs `steps` on a new server.
pub fn run<E>(memory: Setting, steps: fn(edit LiveServer) fails E) {
  url = settings.url("URL") else panic("URL isn't set")
  process = start_server(memory)
  reader = web.Client { site: web.site(url), timeout: 60s }
  var server = LiveServer { process, memory, url, reader: copy reader, staff: copy reader }

  // The store lets an admin's small changes through when it's full, so an editor does the work.
  server.staff = server.hire("editor")
  steps(edit server)
  _ = exec.stop(server.process, :kill, 0s)
  io.remove_tree("data")
}

pub fn LiveServer.restart(edit self) {
  _ = exec.stop(@process, :kill, 0s)
  @process = start_server(@memory)
}

fn LiveServer.enter(self, path: Url, name: Str) -> Person {
  joined = @reader.post_json<Joined>(path, credentials(name))
  Person { name, id: joined.id, client: api.client(@url, joined) }
}

pub fn LiveServer.join(self, name: Str) -> Person { @enter("/join", name) }
pub fn LiveServer.log_in(self, name: Str) -> Person { @enter("/login", name) }

// The new account is named after its role.
pub fn LiveServer.hire(self, role: Str) -> web.Client {
  member = @join(role)
  body = json.object().put("name", role).put("role", role).finish()
  send(@log_in("admin").client, "PUT", "/roles", body)
  member.client
}

pub fn Person.profile(self) -> Text {
  json.object().put("code", @name).put("community", "managua").put("age_group", "1980s").finish()
}

pub fn LiveServer.enroll(self, name: Str) -> Person {
  signer = @join(name)
  send(signer.client, "PUT", "/me/consent")
  send(@staff, "PUT", "/signers/{signer.id}", signer.profile())
  signer
}

pub fn LiveServer.enroll_others(self, count: Size) -> List<Person> {
  List.filled_by(count, at => @enroll("signer{at}"))
}

fn Length.term(self, text: Str) -> Text {
  if self is :long { longest(text) } else { text }
}

// Each gloss has one form, which is its own.
pub fn observation(gloss: Int, length: Length) -> Text {
  form = json.object()
    .put("handshape", length.term("h{gloss % 40}"))
    .put("location", length.term("l{gloss / 40 % 25}"))
    .put("movement", length.term("m{gloss / 1_000}"))
  json.object()
    .put("gloss", length.term("g{gloss}"))
    .object("form", form)
    .put("note", "n".repeat(if length is :long { 1_000 } else { 20 }))
    .finish()
}

// Several requests are sent at a time.
pub const lanes = 20

// Records and approves each gloss, as signed by the people with those ids.
pub fn LiveServer.publish(self, length: Length, signers_of: concurrent fn(Int) -> List<Text>) {
  tasks.each_index(lanes, lane => {
    for gloss in lane..gloss_count by lanes {
      recorded = signers_of(gloss).map(id => {
        @staff.post_json<Recorded>("/signers/{id}/observations", observation(gloss, length))
      })

      api.approve(@staff, recorded[0].variant, recorded.map(each => each.id))
    }
  })
}

// Records these signers until the server is full, and returns what it accepted.
pub fn LiveServer.record_until_full(self, signers: [Person], length: Length) -> List<Recorded> {
  by_signer = tasks.map(signers, signer => {
    var accepted = List<Recorded>()
    for gloss in 0..gloss_count {
      request = web.Request {
        method: "POST",
        body: :bytes("application/json", observation(gloss, length)),
      }

      sent = @staff.send("/signers/{signer.id}/observations", request)
      :response(response) = sent else panic("expected an answer, but {sent}")
      if response.status == 507 { return accepted }
      accepted.push(response.parse_json<Recorded>())
    }

    panic("expected that the server is full before a signer's quota is")
  })

  by_signer.flatten()
}

pub fn LiveServer.release(self) { send(@staff, "POST", "/editions", `{"title":"Large"}`) }

pub type Way = own | by_editor | leaving

// The signer logs in first, unless an editor acts for them.
pub fn LiveServer.withdraw(self, signer: Person, way: Way = :own) {
  named = json.object().put("name", signer.name).finish()
  status = match way {
    :own => status_of(@log_in(signer.name).client, "DELETE", "/me/consent")
    :by_editor =>
      status_of(@log_in("editor").client, "DELETE", "/signers/{signer.id}/consent", named)
    :leaving => status_of(@log_in(signer.name).client, "DELETE", "/me")
  }

  check_status(status, 204, "a withdrawal ({way})")
}

data Variant { examples: List<json.Tree> }
data Entry { established: List<Variant>, isolated: List<Variant> }
data Entries is json.Json { items: List<Entry>, next: Text? }

// Counts the examples in edition 1.
pub fn LiveServer.count_examples(self) -> Int {
  var total = 0, from = ""
  loop {
    page = @reader.get_json<Entries>("/editions/1/entries?limit=200&from={from}")
    for entry in page.items {
      total += (entry.established + entry.isolated).sum(variant => variant.examples.size)
    }

    from = page.next else return total
  }
}

// Records and approves Ana's example of each gloss, and as many more by some of the others.
pub fn LiveServer.publish_with(
  self,
  ana: Person,
  others: [Person],
  per_gloss: Size,
  length: Length,
) {
  @publish(length, gloss => {
    [ana.id] + List.filled_by(per_gloss, at => others[(gloss * per_gloss + at) % others.size].id)
  })

  @release()
}
