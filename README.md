# Signs Backed by Signers

This HTTP service publishes a sign language dictionary from the examples of signers who have consented. Researchers record each sign by its handshape, location and movement. Editors review those examples, and release editions that anyone can search. A sign gets a community or an age group as a label only while at least three different signers support that, and a signer can withdraw from every edition at any time.

## An example
Build the server and start it. It saves its data in data/, which has to be new for this example.

```sh
stet build
ADMIN_NAME=admin ADMIN_PASSWORD='a long password' tmp/main
```

Run this in another shell. It needs python3, and curl 7.82 or later. Three people from Managua sign "agua", which earns it their labels, and then one of them withdraws. The admin does the work of both a researcher and an editor.

```sh
api=http://127.0.0.1:8080
field() { python3 -c "import json, sys; print(json.load(sys.stdin)['$1'])"; }
look_up() {
  curl -s "$api/editions/1/entries?gloss=$1" | python3 -c "
import json, sys
entry = json.load(sys.stdin)['items'][0]
for kind in 'established', 'isolated':
    for variant in entry[kind]:
        print(kind, variant['signers'], variant['communities'], variant['age_groups'])"
}

login=$(curl -s $api/login --json '{"name": "admin", "password": "a long password"}')
staff="Authorization: Bearer $(echo "$login" | field token)"

for name in ana bea carla; do
  # The signer joins and consents.
  joined=$(curl -s $api/join --json '{"name": "'$name'", "password": "otra clave larga"}')
  signer="Authorization: Bearer $(echo "$joined" | field token)"
  id=$(echo "$joined" | field id)
  curl -s -X PUT $api/me/consent -H "$signer"

  # A researcher notes her profile, and records her sign.
  curl -s -X PUT $api/signers/$id -H "$staff" \
    --json '{"code": "p-'$name'", "community": "Managua", "age_group": "1980s"}'
  seen=$(curl -s $api/signers/$id/observations -H "$staff" \
    --json '{"gloss": "agua", "form": {"handshape": "W", "location": "chin", "movement": "tap"}}')

  # An editor approves it.
  curl -s $api/variants/$(echo "$seen" | field variant)/review -H "$staff" \
    --json '{"review": "approved", "observations": ["'$(echo "$seen" | field id)'"]}'
done

curl -s $api/editions -H "$staff" --json '{"title": "First edition"}' > /dev/null
look_up agua

# Carla withdraws.
curl -s -X DELETE $api/me/consent -H "$signer"
look_up agua
```

It prints this. The same edition now has two signers, which is too few for a label.

```text
established 3 ['managua'] ['1980s']
isolated 2 [] []
```

## How the dictionary is made
An *observation*, or *example*, is one signer's sign. It has a *gloss*, which is the word for its meaning, and a *form*, which is `{handshape, location, movement}`. Observations with the same gloss and form are clustered into a *variant*, and an editor may merge variants that are one sign in several forms.

A variant is *established* while enough different people have signed it, in any of its forms, and is otherwise shown as *isolated*. It has a community or an age group as a *label* while enough of those people share that. "Enough" is the edition's `min_signers`, which is 3 unless the editor asked for more.

A gloss and a form are a *confirmed sign* while enough people have signed that very form, and the sign's own labels count only those people. Two confirmed signs are a *minimal pair* if they have different glosses and differ in just one feature.

An edition holds no copy of anything. It's worked out at each request from the observations that it approved and that are still held, and from today's profiles. So a withdrawal or a corrected profile reaches every edition at once.

## What to tell a signer before they consent
- **What's published.** Anyone can read each approved example's gloss, handshape, location, movement and note. They also see how many people signed each variant, and its labels. Once three or more people have signed the very same form of a word, they see how many did, and that sign's own labels. Your name, participant code and profile aren't published.
- **What staff see.** Researchers, editors and admins see your account's name, participant code, community and age group. They see every example of yours, even one that's never published, and that it's yours.
- **What labels and counts can give away.** If a variant or a sign has three signers and the label "managua", all three are from Managua. Comparing a variant with its signs can say more. If the variant has a label that its one confirmed sign lacks, someone who signed another of its forms has that label, and that may be only you. If their counts are equal, whoever signed the other forms signed that one too. A label that comes or goes with your example, in a new edition or when you withdraw, shows your group. A count of one, or examples that vanish together, shows that they're by one person. Someone who knows you might then guess that it's you.
- **How to withdraw.** Log in, and withdraw one example or everything. Or ask an editor to do it for you, which needs no password. A lost password can't be reset, since whoever could reset it could consent in your place. Either way, what you withdraw leaves every edition at once, and can't be brought back.
- **What a withdrawal can't reach.** It can't reach the operator's backups, or what a reader or a member of staff has already seen or saved. The server's own files take up to a day to erase. Your account and its name stay, unless you log in and delete them.

## Limits
- A signer has a quota of 10,000 observations, and a gloss has one of 2,000. One more gets 409.
- Restoring a backup brings back the examples and consent that were withdrawn after it was made. The operator has to repeat those withdrawals.
- If a note or a gloss names someone, only removing the example takes that out of a released edition. Rejecting or correcting it doesn't, so an editor has to look before approving it.
- One person with three accounts and three participant codes counts as three signers.
- Anyone may join under any free name, even someone else's email address, and a name that looks like someone else's can be given a role. So an admin should first ask that person which name they joined with.
- Strangers can use up the accounts, and the operator then has to raise the memory limit. An admin can't remove anyone's account.

## Running it
The server listens on `HOST` and `PORT` (127.0.0.1:8080), and saves its data in the folder `DATA` (data/). When you deploy it, set `HOSTS` to its public names.

`ADMIN_NAME` adds an admin only the first time that it's given that name, so a restart doesn't restore one who was demoted. When an admin leaves, demote them and any account whose password they know, and look in `GET /roles` for those whom they appointed.

The memory limit (`STET_MEMORY`, or else the machine's) has to be `256M` or more. The server keeps part of it free, so that anyone can always log in and withdraw.
- **Recording gets 507 once 60% is in use.** At `256M` that took about 200,000 short pending observations, 80,000 approved ones, or 30,000 with the longest texts. Approvals, corrections, releases, profiles and consents go on until 65%. To go further, raise the limit.
- **Joining gets 507** once there's an account for each 128 KB of the limit, which is 2,048 at `256M`.
- **Readers take turns,** one at a time for each 128 MB. One who hasn't been answered in 25 s, or for whom there's no memory, gets 503.
- **A withdrawal is answered as soon as it's saved,** and its examples are then erased in batches, which took under a second for 10,000. Reads and most other writes wait for that, even after a crash, so none finds it half done.

## Routes
Each role may also use the routes above its own, and `?` marks an optional field.

| Who | Route | Takes | Does |
|-|-|-|-|
| Anyone | `GET /editions` | | Lists the editions, newest first |
| | `GET /editions/:number/entries` | Any of `gloss`, `handshape`, `location`, `movement`, `community`, `age_group` | Finds entries, each with just the variants that fit |
| | `GET /editions/:number/pairs` | `handshape`, `location`, `movement`, `differs_in?` | Finds the signs that differ from that form in one feature |
| | `GET /editions/:number/minimal-pairs` | The filters of `entries`, and `differs_in?` | Lists every two confirmed signs that have different glosses and differ in one feature |
| | `GET /editions/:number/inventory` | `kind?` | Lists each value that a confirmed sign has, to show what can be searched for |
| | `POST /join`, `POST /login` | `{name, password}` | Returns a bearer `token` |
| | `GET /healthz` | | Says that the server is ready |
| Contributor | `GET /me`, `GET /me/observations` | | Shows what's held about you |
| | `PUT /me/consent` | | Lets researchers record you, and editors publish that |
| | `DELETE /me/observations/:id` | | Withdraws one example |
| | `DELETE /me/consent` | | Withdraws your consent, profile and examples for good |
| | `DELETE /me` | `{password}`, if you logged in over ten minutes ago | Does the same, and deletes your account. The last admin gets 409 `last_admin` |
| | `POST /logout` | | Ends the session |
| Researcher | `GET /signers` | | Lists those who consent |
| | `PUT /signers/:signer` | `{code, community, age_group}` | Notes a signer's profile |
| | `POST /signers/:signer/observations` | `{gloss, form, note?}` | Records an observation, and returns its `id` and `variant` |
| | `GET /variants` | `review?`, `gloss?` | Lists the variants that have `pending` (the default), `approved` or `rejected` observations |
| | `GET /variants/:id` | | Shows a variant's observations and signers |
| | `GET /variants/:id/similar` | | Suggests merges: the gloss's variants that are one feature away |
| Editor | `POST /variants/:id/review` | `{review, observations}` | Decides on the observations with those ids |
| | `POST /variants/:id/merge` | `{absorb}` | Merges the variant with that id into this one |
| | `POST /variants/:id/split` | `{form}` | Moves one form to a new variant |
| | `PUT /variants/:id/gloss` | `{gloss, join?}` | Corrects the gloss of the variant and all of its observations, and merges it into the variant with the id `join` |
| | `GET /signers/:signer/observations` | | Lists a signer's examples, as they would see them |
| | `DELETE /signers/:signer/observations/:id` | | Removes a mistaken example from every edition |
| | `DELETE /signers/:signer/consent` | `{name}`, exactly as `GET /signers` shows it | Withdraws a signer's consent, profile and examples for good, as when they've lost their password |
| | `POST /editions` | `{title, min_signers?}` | Releases all that's approved now |
| Admin | `GET /roles` | | Lists every researcher, editor and admin as `{name, role}` |
| | `PUT /roles` | `{name, role}` | Makes someone a `contributor`, `researcher`, `editor` or `admin`. They may be another admin, but not yourself |

An error is `{error, message}`. To retry a write safely, staff send an `idempotency-key` header. A contributor's key is ignored, so a repeat of their request is done again.

### Lists
A list is `{items, next}`. Apart from `similar`, it takes `limit` (50, up to 200), and `from`, which is the last page's `next`, percent-encoded. Go on until `next` is null, since a search's page may be short or empty before then. A query name that a list doesn't take gets 400, and is named in the message.

An entry is `{gloss, established, isolated}`, and each variant in those two lists is `{id, signers, communities, age_groups, forms, examples}`. `forms` has its confirmed signs, as `{form, signers, communities, age_groups}`. The first has the most signers, and is the variant's headline. Even an established variant may have none.

A minimal pair is `{differs_in, a, b, communities, age_groups}`, where `a` and `b` are `{gloss, variant, form, signers}` and `a` has the earlier gloss. Its labels are those that both signs have. Pairs go by `a`'s gloss and form, and then `b`'s. The filters `gloss`, `handshape`, `location` and `movement` must all fit the same one of the two signs, and `community` and `age_group` must be labels of the pair.

An item of the inventory is `{kind, value, signs, pairs}`. The kinds are `handshape`, `location`, `movement`, `community` and `age_group`, in that order, and then it goes by value. `signs` counts the confirmed signs with that value. `pairs` counts the minimal pairs that filtering by it gives, with `differs_in` set to its kind if that's a feature.

### Correcting a gloss
A corrected gloss shows at once to staff and signers, and goes into the next edition. Editions that are already out keep their spelling, and are searched by it. A correction gets 409 `gloss_full` if it would take the new gloss over its quota.

It gets 409 `sign_exists` if a variant of the new gloss, other than `join`, has one of its forms. The message gives the id of each. Send it again with that id as `join`, after merging them if there are several. The joined variant keeps its id, and needn't share a form. An unknown `join` gets 404, the variant's own id gets 400, and one of another gloss gets 409 `different_gloss`.

## What's proved
The proofs trust the server library's sign-in, store and JSON. A person here is an account, and an admin counts as an editor. The proofs say what a request can never do, and not that it succeeds. Any request, even a withdrawal, could still be refused, panic or run out of memory.

**Each change.** These hold for every route, and are also checked as each change is saved (src/state_rules.stet).
- Only you can give your consent. Only you or an editor can begin to withdraw it, or remove one of your examples before then.
- No profile or observation of yours is added without your consent. A withdrawal that has begun ends only when your consent is gone, and none of them is left by then.
- Withdrawing your consent changes nobody else's consent, profile or observations.
- Only an editor approves an observation, moves one to another variant, changes its gloss or releases an edition.
- A new observation joins a variant only if that already has the very same sign.
- Correcting a gloss adds, removes and approves no observation, and moves one only to a variant that's already there.
- Only removing an observation changes the gloss, variant or approval that it has in a released edition.

**Editors' steps.** These are proved of the code that does each job.
- The step that moves observations, in a merge or a split, leaves each one's review as it was.
- An editor's withdrawal is for the signer that its path names.
- The step that corrects a gloss (src/glosses.stet) gives it to all of the variant's observations, or else refuses and changes nothing. Each keeps its id, signer, form, note, time and review. They all move to the variant that the request named in `join`, or stay if it named none, and no other observation is touched.

**Roles.** Only an admin sets a role, and never their own, so they're still an admin afterward (`assign_role` in src/accounts.stet). That's also checked as each change is saved. It trusts the library to refuse a caller who was demoted while their request waited.

**The whole store.** These are true of a new store, and every route keeps them true. Nothing checks them as the server runs, so they don't cover data that was edited by other means.
- As the variants stand now, all the observations of one sign are in one variant, and a variant has one gloss.
- Each edition has all of a sign's examples in one variant.
- Every observation's signer has a profile, and consents.
- A new edition has each observation as the editors last left it.
- A released edition keeps its threshold and gains no example. Each example that's still held keeps its gloss, form, note and variant there. Its labels aren't fixed in that way.

**What readers get.** The routes for entries, pairs, minimal pairs and the inventory send just what the search found, in the edition that the path names. The rules below are proved of the search (src/dictionary.stet, src/search.stet, src/minimal_pairs.stet and src/inventory.stet). Every search also checks, as it runs, that no withdrawal is half done.
- Each variant has exactly those of its examples that are still held and were approved for that edition. Its `signers` is the number of different people who signed them.
- A variant is established exactly when it has enough signers, and has a label exactly when enough of them have that label.
- The same goes for a confirmed sign, its `signers` and its labels, counting only the people with a published example of that very form.
- So at least three different people who consent today stand behind each established variant, confirmed sign and label.
- A variant's `forms` has all of its confirmed signs and no others, with the most signers first and ties by form.
- Each variant that a search returns fits the search. Looking up a gloss, with no label, misses no variant that has a published example with the features asked for.
- Each sign that `pairs` returns has a published example, and differs from the form asked about in just the feature that it names. Its `is_established` is true exactly when its variant is established.
- Each minimal pair is two confirmed signs with different glosses, which differ in just the feature that it names. It fits the filters, and has each sign's own count and just the labels that both have.
- Following the cursors lists each minimal pair exactly once, in order and no more than `limit` to a page, even if others are withdrawn meanwhile.
- Each value in the inventory is one that a confirmed sign has, and a page has no more than `limit` of them.

**What's hidden from readers** (src/privacy.stet). An entry depends only on the edition's threshold, its published examples and their variants, and the count of signers and the labels of each variant and each confirmed sign. So nothing else about who signed, their profiles or what's unpublished can show in it, even in its order. The same holds for the list of confirmed signs, which is all that the minimal pairs and the inventory are worked out from.

That doesn't prove that a signer can't be identified:
- The counts and labels give some things away, as the list for signers says above.
- An example's note and id count as published. The proof assumes that no two ids are the same.
- The proof doesn't cover `pairs`, how entries are split into pages, refusals or timing.

## What's only tested
Tests check each of these, and nothing proves them.

**Requests.**
- Each role can read only what the routes give it.
- A valid request is accepted, and does just what it asks. So an approval, a merge or a correction is the one that its editor asked for. Of that, only a correction's variant and `join` are proved.
- Terms are put in one spelling, merges are suggested correctly, and the quotas hold. test/quotas.stet runs the built server at those quotas.
- No two accounts share a participant code. The store also checks that at each change.

**Searches.** A plain model (src/model.tests) checks every edition's lists over generated steps, with three glosses and thresholds of 3 to 5.
- A route hands the search the filters, `limit` and cursor that the reader sent, and refuses a name that it doesn't take.
- A search of entries without a gloss, of `pairs` or of the inventory misses nothing, and its pages come in order and repeat nothing. The inventory's counts are right, and a minimal pair's labels are in order.
- A search doesn't go over the store again for each gloss. It may go over it once, which took 0.08 s for 100,000 examples that the edition lacked.
- A page of minimal pairs or of the inventory takes under a second, though it goes over all the observations. test/large_edition.stet runs the built server with 100,000 examples, 2,000 confirmed signs and two million pairs.

**Privacy.**
- No route's reply, cursor or refusal tells a reader or another contributor who signed an example, or that signer's profile. src/privacy.tests compares servers that differ only in that.
- Ids don't show the order of recording.

**Withdrawals.**
- A withdrawal that has begun does end. It survives crashes and races, whether the signer or an editor made it, and is erased from the server's files within a day.
- An editor's withdrawal is refused unless it has the signer's exact name.
- There's always room to log in and withdraw, and a reader gets 200 or 503. test/room_to_withdraw.stet and test/crowd.stet fill the built server at `256M`, and then have every signer withdraw. src/idempotency.tests checks that no request makes the store grow when a contributor repeats it.

**Corrections.**
- A correction is whole after a crash or a race, and a signer can still withdraw after many. test/corrections.stet respells all 10,000 of a signer's examples after each of ten editions.
- Any variant can be given any gloss with room for it, by merging and joining the variants that a refusal names.

**Roles.**
- A demotion applies at once and survives a restart, and admins who demote each other at once leave an admin.
- `GET /roles` lists all the staff and nobody else.
- The last admin can't delete their account, even in a race. That's also checked as each change is saved.

## Working on it
`stet prove --thorough` checks the proofs, and `stet test --thorough --scripts` runs the tests. The scripts in slow/ try larger stores, readers and floods of requests. Each takes a minute or two, so `stet test` leaves them out. This runs one:

```sh
stet build && stet build slow/readers.stet -o tmp/script
tmp=$PWD/tmp; (cd "$(mktemp -d)" && PROGRAM=$tmp/main PORT=8099 URL=http://127.0.0.1:8099 $tmp/script 2>log || tail log)
```

NOTES.md has the rules that must always hold, and the smaller ones. AGENTS.md says where a change goes.
