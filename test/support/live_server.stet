// The built server, as a script runs it and fills it.
import exec
import io
import json
import settings
import tasks
import unix
import web
import ./api { Joined, Recorded, check, check_status, longest, send, status_of }

// Ana signs each of these once, which is all that a signer may have.
pub const gloss_count = 10_000

pub const max_per_gloss = 2_000

// A long observation has the longest texts that are allowed.
pub type Length = short | long

pub data Person {
  name: Text,
  id: Text,
  client: web.Client,
  community: Text = "managua",
  age_group: Text = "1980s",
}

pub type LiveServer {
  process: exec.Child,
  variables: List<exec.EnvVar>,
  url: Url,
  pub reader: web.Client,
  pub staff: web.Client,
}

const password = "a long password"

// Starts the server, and waits until it says that it's ready.
fn start(variables: List<exec.EnvVar>) -> exec.Child {
  program = settings.program("PROGRAM") else panic("PROGRAM isn't set")
  options = exec.Start {
    output: :pipe,
    settings: variables + [
      exec.EnvVar { name: "ADMIN_NAME", value: "admin" },
      exec.EnvVar { name: "ADMIN_PASSWORD", value: password },
    ],
    overrides: exec.any_environment(),
  }

  :started(process) = exec.start(program, options) else panic("the server didn't start")
  if Exec.stream(process, :output)?.next() is none { panic("the server didn't start") }
  process
}

pub fn credentials(name: Str) -> Text {
  json.object().put("name", name).put("password", password).finish()
}

// Runs `steps` on a new server that has this limit on its memory.
pub fn run_in<E>(memory: Setting, steps: fn(edit LiveServer) fails E) {
  variables: List<exec.EnvVar> = [
    exec.EnvVar { name: "STET_MEMORY", value: memory },
    // so that a client can name its address
    exec.EnvVar { name: "STET_BEHIND_PROXY", value: "http" },
  ]
  run(variables, steps)
}

// Runs `steps` on a new server.
pub fn run<E>(variables: List<exec.EnvVar> = [], steps: fn(edit LiveServer) fails E) {
  url = settings.url("URL") else panic("URL isn't set")
  process = start(variables)
  reader = web.Client { site: web.site(url), timeout: 60s }
  var server = LiveServer { process, variables, url, reader: copy reader, staff: copy reader }

  // The store lets an admin's small changes through when it's full, so an editor does the work.
  server.staff = server.hire("editor")
  steps(edit server)
  _ = exec.stop(server.process, :kill, 0s)
  io.remove_tree("data")
}

pub fn LiveServer.restart(edit self) {
  _ = exec.stop(@process, :kill, 0s)
  @process = start(@variables)
}

pub fn LiveServer.stop_cleanly(edit self) {
  // On Windows, :term is a kill.
  stopped = exec.stop(@process, :term, 10s)
  check(stopped is :exited(0) or Process.system() is :windows, "the server stops cleanly")
}

fn LiveServer.enter(self, path: Url, name: Str) -> Person {
  joined = @reader.post_json<Joined>(path, credentials(name))
  Person { name, id: joined.id, client: api.client(@url, joined) }
}

pub fn LiveServer.join(self, name: Str) -> Person { @enter("/join", name) }
pub fn LiveServer.log_in(self, name: Str) -> Person { @enter("/login", name) }

// The new account is named after its role.
pub fn LiveServer.hire(self, role: Str) -> web.Client {
  member = @join(role)
  body = json.object().put("name", role).put("role", role).finish()
  send(@log_in("admin").client, "PUT", "/roles", body)
  member.client
}

pub fn Person.profile(self) -> Text {
  json.object()
    .put("code", @name)
    .put("community", @community)
    .put("age_group", @age_group)
    .finish()
}

// The signer consents, and their profile is noted.
pub fn LiveServer.take_consent(self, signer: Person) {
  send(signer.client, "PUT", "/me/consent")
  send(@staff, "PUT", "/signers/{signer.id}", signer.profile())
}

pub fn LiveServer.enroll(self, name: Str) -> Person {
  signer = @join(name)
  @take_consent(signer)
  signer
}

pub fn LiveServer.enroll_others(self, count: Size) -> List<Person> {
  List.filled_by(count, at => @enroll("signer{at}"))
}

fn Length.term(self, text: Str) -> Text {
  if self is :long { longest(text) } else { text }
}

pub data Sign { gloss: Text, handshape: Text, location: Text = "chin", movement: Text = "tap" }

// Each of these glosses has one form, which is its own.
pub fn numbered_sign(gloss: Int) -> Sign {
  Sign {
    gloss: "g{gloss}",
    handshape: "h{gloss % 40}",
    location: "l{gloss / 40 % 25}",
    movement: "m{gloss / 1_000}",
  }
}

pub fn Sign.form(self, length: Length) -> json.Writer {
  json.object()
    .put("handshape", length.term(@handshape))
    .put("location", length.term(@location))
    .put("movement", length.term(@movement))
}

// Returns the body of a request that records this sign.
pub fn Sign.observation(self, length: Length) -> Text {
  json.object()
    .put("gloss", length.term(@gloss))
    .object("form", @form(length))
    .put("note", "n".repeat(if length is :long { 1_000 } else { 20 }))
    .finish()
}

// Several requests are sent at a time.
pub const lanes = 20

// Calls `f` with each number below `count`, and returns its results in no particular order.
pub fn in_lanes<T: Copy + Owned, E: Copy>(
  count: Int,
  f: concurrent fn(Int) -> T fails E,
) -> List<T> {
  by_lane = tasks.map_index(lanes, lane => {
    var results = List<T>()
    for at in lane..count by lanes { results.push(f(at)) }
    results
  })

  by_lane.flatten()
}

fn LiveServer.record(self, signer: Str, sign: Sign, length: Length) -> Recorded {
  @staff.post_json<Recorded>("/signers/{signer}/observations", sign.observation(length))
}

// Records and approves the sign, as signed by the people with those ids.
pub fn LiveServer.publish_sign(self, sign: Sign, signers: [Text], length: Length) {
  recorded = signers.map(id => @record(id, sign, length))
  api.approve(@staff, recorded[0].variant, recorded.map(each => each.id))
}

// Does that for each of the numbered signs.
pub fn LiveServer.publish(self, length: Length, signers_of: concurrent fn(Int) -> List<Text>) {
  _ = in_lanes(gloss_count, gloss => @publish_sign(numbered_sign(gloss), signers_of(gloss), length))
}

// Records and approves all the observations that a gloss may have, with the longest texts.
pub fn LiveServer.fill_gloss(
  self,
  signer: Person,
  gloss: Str,
  handshape_of: concurrent fn(Int) -> Text,
) -> List<Recorded> {
  recorded = in_lanes(max_per_gloss, at => {
    @record(signer.id, Sign { gloss, handshape: handshape_of(at) }, :long)
  })

  variants = recorded.group_by(each => each.variant).values()
  _ = in_lanes(variants.size, at => {
    api.approve(@staff, variants[at][0].variant, variants[at].map(each => each.id))
  })

  recorded
}

// Records these signers until the server is full, and returns what it accepted.
pub fn LiveServer.record_until_full(self, signers: [Person], length: Length) -> List<Recorded> {
  by_signer = tasks.map(signers, signer => {
    var accepted = List<Recorded>()
    for gloss in 0..gloss_count {
      request = web.Request {
        method: "POST",
        body: :bytes("application/json", numbered_sign(gloss).observation(length)),
      }

      sent = @staff.send("/signers/{signer.id}/observations", request)
      :response(response) = sent else panic("expected an answer, but {sent}")
      if response.status == 507 { return accepted }
      accepted.push(response.parse_json<Recorded>())
    }

    panic("expected that the server is full before a signer's quota is")
  })

  by_signer.flatten()
}

pub fn LiveServer.release(self) { send(@staff, "POST", "/editions", `{"title":"Large"}`) }

pub type Way = own | by_editor | leaving

// The signer logs in first, unless an editor acts for them.
pub fn LiveServer.withdraw(self, signer: Person, way: Way = :own) {
  named = json.object().put("name", signer.name).finish()
  status = match way {
    :own => status_of(@log_in(signer.name).client, "DELETE", "/me/consent")
    :by_editor =>
      status_of(@log_in("editor").client, "DELETE", "/signers/{signer.id}/consent", named)
    :leaving => status_of(@log_in(signer.name).client, "DELETE", "/me")
  }

  check_status(status, 204, "a withdrawal ({way})")
}

pub fn LiveServer.count_entries(self, edition: Int) -> Int {
  api.count(@reader, from => "/editions/{edition}/entries?from={from}")
}

data Variant { examples: List<json.Tree> }
data Entry { established: List<Variant>, isolated: List<Variant> }
data Entries is json.Json { items: List<Entry>, next: Text? }

// Counts the examples in edition 1.
pub fn LiveServer.count_examples(self) -> Int {
  var total = 0, from = ""
  loop {
    page = @reader.get_json<Entries>("/editions/1/entries?limit=200&from={from}")
    for entry in page.items {
      total += (entry.established + entry.isolated).sum(variant => variant.examples.size)
    }

    from = page.next else return total
  }
}

// Records and approves Ana's example of each gloss, and as many more by some of the others.
pub fn LiveServer.publish_with(
  self,
  ana: Person,
  others: [Person],
  per_gloss: Size,
  length: Length,
) {
  @publish(length, gloss => {
    [ana.id] + List.filled_by(per_gloss, at => others[(gloss * per_gloss + at) % others.size].id)
  })

  @release()
}
