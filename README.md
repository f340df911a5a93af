# Signs Backed by Signers

An HTTP service that publishes a sign language dictionary from consented observations.

Signers give consent, and researchers record their signs by handshape, location and movement. Observations of the same sign are clustered into a proposed variant. Editors review and merge variants, and release editions that anyone can search. A variant is *established*, and gets a community or an age group as a label, only while at least three different signers support that. The others are shown as *isolated* examples.

An edition holds no copy of anything. It's worked out at each request from the observations that are still held, so a withdrawal reaches every edition at once.

## Running it

    stet build
    ADMIN_NAME=admin ADMIN_PASSWORD='a long password' tmp/main

It listens on `HOST` and `PORT` (127.0.0.1:8080), and saves its data in the folder `DATA` (data/). When you deploy it, set `HOSTS` to its public names. 110,000 observations took about 260 MB of memory.

This takes one sign from consent to publication, and withdraws it again:

```sh
api=http://127.0.0.1:8080
field() { python3 -c "import json, sys; print(json.load(sys.stdin)['$1'])"; }
staff="Authorization: Bearer $(curl -s $api/login --json '{"name": "admin", "password": "a long password"}' | field token)"
ana="Authorization: Bearer $(curl -s $api/join --json '{"name": "ana", "password": "otra clave larga"}' | field token)"

curl -s -X PUT $api/me/consent -H "$ana"
signer=$(curl -s $api/me -H "$ana" | field id)
curl -s -X PUT $api/signers/$signer -H "$staff" --json '{"code": "P01", "community": "Managua", "age_group": "1980s"}'
seen=$(curl -s $api/signers/$signer/observations -H "$staff" \
  --json '{"gloss": "agua", "form": {"handshape": "W", "location": "chin", "movement": "tap"}}')
curl -s $api/variants/$(echo "$seen" | field variant)/review -H "$staff" \
  --json "{\"review\": \"approved\", \"observations\": [\"$(echo "$seen" | field id)\"]}"
curl -s $api/editions -H "$staff" --json '{"title": "First edition"}'

curl -s "$api/editions/1/entries?handshape=w"                            # agua, as an isolated example
curl -s "$api/editions/1/pairs?handshape=b&location=chin&movement=tap"   # agua differs in handshape
curl -s -X DELETE $api/me/consent -H "$ana"
curl -s "$api/editions/1/entries"                                        # nothing is left
```

## Routes
Each role includes those above it. A *form* is `{handshape, location, movement}`, and `?` marks an optional field.

| Who | Route | Takes | Does |
|-|-|-|-|
| Anyone | `GET /editions` | | Lists the editions, newest first |
| | `GET /editions/:number/entries` | Any of `gloss`, `handshape`, `location`, `movement`, `community`, `age_group` | Finds entries, each with just the variants that fit |
| | `GET /editions/:number/pairs` | `handshape`, `location`, `movement`, `differs_in?` | Finds the signs that differ from that form in one feature |
| | `POST /join`, `POST /login` | `{name, password}` | Returns a bearer `token` |
| | `GET /healthz` | | Says that the server is ready |
| Contributor | `GET /me`, `GET /me/observations` | | Shows what's held about you |
| | `PUT /me/consent` | | Lets researchers record you, and editors publish that |
| | `DELETE /me/observations/:id` | | Withdraws one example |
| | `DELETE /me/consent` | | Withdraws your consent, profile and examples for good |
| | `DELETE /me` | `{password}`, if you logged in over ten minutes ago | Does the same, and deletes your account |
| | `POST /logout` | | Ends the session |
| Researcher | `GET /signers` | | Lists those who consent |
| | `PUT /signers/:signer` | `{code, community, age_group}` | Notes a signer's profile |
| | `POST /signers/:signer/observations` | `{gloss, form, note?}` | Records an observation, and returns its `id` and `variant` |
| | `GET /variants` | `review?`, `gloss?` | Lists the variants that have `pending` (the default), `approved` or `rejected` observations |
| | `GET /variants/:id` | | Shows a variant's observations and signers |
| | `GET /variants/:id/similar` | | Suggests merges: the gloss's variants that are one feature away |
| Editor | `POST /variants/:id/review` | `{review, observations}` | Decides on the observations with those ids |
| | `POST /variants/:id/merge` | `{absorb}` | Merges the variant with that id into this one |
| | `POST /variants/:id/split` | `{form}` | Moves one form to a new variant |
| | `DELETE /signers/:signer/observations/:id` | | Removes a mistaken example from every edition |
| | `POST /editions` | `{title, min_signers?}` | Releases all that's approved now |
| Admin | `PUT /roles` | `{name, role}` | Makes someone a `contributor`, `researcher`, `editor` or `admin` |

A list is `{items, next}`. Apart from `similar`, it takes `limit` (50, up to 200), and `from`, which is the last page's `next`. Go on until `next` is null, since a search's page may be short or empty before then. An error is `{error, message}`. To retry a write safely, send an `idempotency-key` header.

## What's proved
These hold for every route's changes, and are also checked as each is saved. The proofs trust the server library's sign-in and store.
- Only a contributor changes their own consent. No profile or observation is added without consent, and none is left when it's withdrawn.
- Only an editor approves an observation, moves one to another variant or releases an edition. A new observation joins a variant only if that has the very same sign.
- No change alters which variant an observation had in a released edition, or whether it was approved there, other than by removing it.

These hold for the functions that work out what readers see:
- Each example that goes into an entry is an observation that's still held and was approved for that edition, with its signer's community and age group.
- Among those examples, a variant is established, and has a label, exactly when enough different signers support it. Two people never count as more than two.
- Two forms make a pair exactly when they differ in one feature.

## What's only tested
- That an entry has all of its approved examples, that searches find all the entries and pairs that they should, and that the routes send what those functions work out. A plain model checks every edition's entry over generated steps.
- Who may read what, and that readers aren't sent a signer's identity or profile.
- That a withdrawal survives crashes and races, and is erased from the server's files within a day.
- The spelling of terms, the merge suggestions and the quotas. test/run.stet runs the built server at those quotas.

NOTES.md has the open questions, and the smaller rules.
