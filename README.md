# Signs Backed by Signers

An HTTP service that publishes a sign language dictionary from consented observations.

Signers give consent, and researchers record their signs by handshape, location and movement. Observations of the same sign are clustered into a proposed variant. Editors review and merge variants, correct their glosses, and release editions that anyone can search. A variant is *established*, and gets a community or an age group as a label, only while at least three different signers support that. The others are shown as *isolated* examples.

A gloss and a form are a *confirmed sign* while that many different people have signed that very form. A merge doesn't pool them, and the sign's labels need that many of those people. Each variant lists its confirmed signs in `forms`, as `{form, signers, communities, age_groups}`. The first has the most signers, and is its headline. Even an established variant may have none.

An edition holds no copy of anything. It's worked out at each request from the observations that are still held, so a withdrawal reaches every edition at once.

## What to tell a signer before they consent
- **What's published.** Anyone can read each approved example's gloss, handshape, location, movement and note. They also see how many people signed each variant, and its labels. Once three or more people have signed the very same form of a word, they see how many did, and that sign's own labels. Your name, participant code and profile aren't published.
- **What staff see.** Researchers, editors and admins see your account's name, participant code, community and age group. They see every example of yours, even one that's never published, and that it's yours.
- **What labels and counts can give away.** If a variant or a sign has three signers and the label "managua", all three are from Managua. Comparing a variant with its signs can say more. If the variant has a label that its one confirmed sign lacks, someone who signed another of its forms has that label, and that may be only you. If their counts are equal, whoever signed the other forms signed that one too. A label that comes or goes with your example, in a new edition or when you withdraw, shows your group. A count of one, or examples that vanish together, shows that they're by one person. Someone who knows you might then guess that it's you.
- **How to withdraw.** Log in, and withdraw one example or everything. Or ask an editor to do it for you, which needs no password. A lost password can't be reset. Either way, what you withdraw leaves every edition at once, and can't be brought back.
- **What a withdrawal can't reach.** It can't reach the operator's backups, or what a reader or a member of staff has already seen or saved. The server's own files take up to a day to erase. Your account and its name stay, unless you log in and delete them.

## Running it

    stet build
    ADMIN_NAME=admin ADMIN_PASSWORD='a long password' tmp/main

It listens on `HOST` and `PORT` (127.0.0.1:8080), and saves its data in the folder `DATA` (data/). When you deploy it, set `HOSTS` to its public names. Each page of `minimal-pairs` or `inventory` goes over all the observations, which took 0.1 to 0.5 s for 100,000.

The memory limit (`STET_MEMORY`, or else the machine's) has to be `256M` or more. The server keeps part of it free, so that anyone can always log in and withdraw.
- **Recording gets 507 once 60% is in use.** At `256M` that took about 200,000 short pending observations, 80,000 approved ones, or 30,000 with the longest texts. Approvals, corrections, releases, profiles and consents go on until 65%. To go further, raise the limit.
- **Joining gets 507** once there's an account for each 128 KB of the limit.
- **Readers take turns,** one at a time for each 128 MB. One who hasn't been answered in 25 s, or for whom there's no memory, gets 503.
- **A withdrawal is answered as soon as it's saved,** and its examples are then erased in batches, which took under a second for 10,000. Reads and most other writes wait for that, even after a crash, so none finds it half done.

`ADMIN_NAME` adds an admin only the first time that it's given that name, so a restart doesn't restore one who was demoted. When an admin leaves, demote them and any account whose password they know, and look in `GET /roles` for those whom they appointed.

This takes one sign from consent to publication, and withdraws it again:

```sh
api=http://127.0.0.1:8080
field() { python3 -c "import json, sys; print(json.load(sys.stdin)['$1'])"; }
staff="Authorization: Bearer $(curl -s $api/login --json '{"name": "admin", "password": "a long password"}' | field token)"
ana="Authorization: Bearer $(curl -s $api/join --json '{"name": "ana", "password": "otra clave larga"}' | field token)"

curl -s -X PUT $api/me/consent -H "$ana"
signer=$(curl -s $api/me -H "$ana" | field id)
curl -s -X PUT $api/signers/$signer -H "$staff" --json '{"code": "P01", "community": "Managua", "age_group": "1980s"}'
seen=$(curl -s $api/signers/$signer/observations -H "$staff" \
  --json '{"gloss": "agua", "form": {"handshape": "W", "location": "chin", "movement": "tap"}}')
curl -s $api/variants/$(echo "$seen" | field variant)/review -H "$staff" \
  --json "{\"review\": \"approved\", \"observations\": [\"$(echo "$seen" | field id)\"]}"
curl -s $api/editions -H "$staff" --json '{"title": "First edition"}'

curl -s "$api/editions/1/entries?handshape=w"                            # agua, as an isolated example
curl -s "$api/editions/1/pairs?handshape=b&location=chin&movement=tap"   # agua differs in handshape
curl -s "$api/editions/1/inventory"                                      # empty, until three people sign one form
curl -s -X DELETE $api/me/consent -H "$ana"
curl -s "$api/editions/1/entries"                                        # nothing is left
```

## Limits
- A signer may have 10,000 observations, and a gloss 2,000. One more gets 409.
- Restoring a backup brings back the examples and consent that were withdrawn after it was made. The operator has to repeat those withdrawals.
- If a note or a gloss names someone, only removing the example takes that out of a released edition. Rejecting or correcting it doesn't, so an editor has to look before approving it.
- One person with three accounts and three participant codes counts as three signers. The service only sees that no two accounts share a code.
- Anyone may join under any free name, even someone else's email address, and a name that looks like someone else's can be given a role. So an admin should first ask that person which name they joined with.
- Strangers can use up the accounts, and the operator then has to raise the memory limit. An admin can't remove anyone's account.

## Routes
Each role includes those above it. A *form* is `{handshape, location, movement}`, and `?` marks an optional field.

| Who | Route | Takes | Does |
|-|-|-|-|
| Anyone | `GET /editions` | | Lists the editions, newest first |
| | `GET /editions/:number/entries` | Any of `gloss`, `handshape`, `location`, `movement`, `community`, `age_group` | Finds entries, each with just the variants that fit |
| | `GET /editions/:number/pairs` | `handshape`, `location`, `movement`, `differs_in?` | Finds the signs that differ from that form in one feature |
| | `GET /editions/:number/minimal-pairs` | The filters of `entries`, and `differs_in?` | Lists every two confirmed signs that have different glosses and differ in one feature |
| | `GET /editions/:number/inventory` | `kind?` | Lists each value that a confirmed sign has, to show what can be searched for |
| | `POST /join`, `POST /login` | `{name, password}` | Returns a bearer `token` |
| | `GET /healthz` | | Says that the server is ready |
| Contributor | `GET /me`, `GET /me/observations` | | Shows what's held about you |
| | `PUT /me/consent` | | Lets researchers record you, and editors publish that |
| | `DELETE /me/observations/:id` | | Withdraws one example |
| | `DELETE /me/consent` | | Withdraws your consent, profile and examples for good |
| | `DELETE /me` | `{password}`, if you logged in over ten minutes ago | Does the same, and deletes your account. The last admin gets 409 `last_admin` |
| | `POST /logout` | | Ends the session |
| Researcher | `GET /signers` | | Lists those who consent |
| | `PUT /signers/:signer` | `{code, community, age_group}` | Notes a signer's profile |
| | `POST /signers/:signer/observations` | `{gloss, form, note?}` | Records an observation, and returns its `id` and `variant` |
| | `GET /variants` | `review?`, `gloss?` | Lists the variants that have `pending` (the default), `approved` or `rejected` observations |
| | `GET /variants/:id` | | Shows a variant's observations and signers |
| | `GET /variants/:id/similar` | | Suggests merges: the gloss's variants that are one feature away |
| Editor | `POST /variants/:id/review` | `{review, observations}` | Decides on the observations with those ids |
| | `POST /variants/:id/merge` | `{absorb}` | Merges the variant with that id into this one |
| | `POST /variants/:id/split` | `{form}` | Moves one form to a new variant |
| | `PUT /variants/:id/gloss` | `{gloss, join?}` | Corrects the gloss of the variant and all of its observations, and merges it into the variant with the id `join` |
| | `GET /signers/:signer/observations` | | Lists a signer's examples, as they would see them |
| | `DELETE /signers/:signer/observations/:id` | | Removes a mistaken example from every edition |
| | `DELETE /signers/:signer/consent` | `{name}`, exactly as `GET /signers` shows it | Withdraws a signer's consent, profile and examples for good, as when they've lost their password |
| | `POST /editions` | `{title, min_signers?}` | Releases all that's approved now |
| Admin | `GET /roles` | | Lists every researcher, editor and admin as `{name, role}` |
| | `PUT /roles` | `{name, role}` | Makes someone a `contributor`, `researcher`, `editor` or `admin`. They may be another admin, but not yourself |

A list is `{items, next}`. Apart from `similar`, it takes `limit` (50, up to 200), and `from`, which is the last page's `next`, percent-encoded. Go on until `next` is null, since a search's page may be short or empty before then. A query name that a list doesn't take gets 400, and is named in the message. An error is `{error, message}`.

To retry a write safely, staff send an `idempotency-key` header. A contributor's key is ignored, so a repeat of their request is done again.

A corrected gloss shows at once to staff and signers, and goes into the next edition. Editions that are already out keep their spelling. A correction gets 409 `gloss_full` if the new gloss would then have over 2,000 observations.

It gets 409 `sign_exists` if a variant of the new gloss, other than `join`, has one of its forms. The message gives the id of each. Send it again with that id as `join`, after merging them if there are several. The joined variant keeps its id, and needn't share a form. An unknown `join` gets 404, the variant's own id gets 400, and one of another gloss gets 409 `different_gloss`.

A minimal pair is `{differs_in, a, b, communities, age_groups}`, where `a` and `b` are `{gloss, variant, form, signers}` and `a` has the earlier gloss. Its labels are those that both signs have. Pairs go by `a`'s gloss and form, and then `b`'s. The filters `gloss`, `handshape`, `location` and `movement` must all fit the same one of the two signs, and `community` and `age_group` must be labels of the pair.

An item of the inventory is `{kind, value, signs, pairs}`. The kinds are `handshape`, `location`, `movement`, `community` and `age_group`, in that order, and then it goes by value. `signs` counts the confirmed signs with that value. `pairs` counts the minimal pairs that filtering by it gives, with `differs_in` set to its kind if that's a feature.

## What's proved
The proofs trust the server library's sign-in, store and JSON. A person here is an account, and an admin counts as an editor.

They say what a request can never do, and not that it succeeds. Any request, even a withdrawal, could still be refused, panic or run out of memory. That a valid one is accepted, and does just what it asks, is only tested.

**Each change.** These hold for every route, and are also checked as each change is saved (src/state_rules.stet).
- Only you can give your consent. Only you or an editor can begin to withdraw it, or remove one of your examples before then.
- No profile or observation of yours is added without your consent. A withdrawal that has begun ends only when your consent is gone, and none of them is left by then. That it does end is only tested.
- Withdrawing your consent changes nobody else's consent, profile or observations.
- Only an editor approves an observation, moves one to another variant, changes its gloss or releases an edition.
- A new observation joins a variant only if that already has the very same sign.
- Correcting a gloss adds, removes and approves no observation, and moves one only to a variant that's already there.
- Only removing an observation changes the gloss, variant or approval that it has in a released edition.

**Editors' steps.**
- The step that moves observations, in a merge or a split, leaves each one's review as it was.
- An editor's withdrawal is for the signer that its path names.
- The step that corrects a gloss (src/glosses.stet) gives it to all of the variant's observations, or else refuses and changes nothing. Each keeps its id, signer, form, note, time and review. They all move to the variant that the request named in `join`, or stay if it named none, and no other observation is touched.

**Roles.** Only an admin sets a role, and never their own, so they're still an admin afterward (`assign_role` in src/accounts.stet). That's also checked as each change is saved. It trusts the library to refuse a caller who was demoted while their request waited.

**The whole store.** These are true of a new store, and every route keeps them true. Nothing checks them as the server runs, so they don't cover data that was edited by other means.
- As the variants stand now, all the observations of one sign are in one variant, and a variant has one gloss.
- Each edition has all of a sign's examples in one variant.
- Every observation's signer has a profile, and consents.
- A new edition has each observation as the editors last left it.
- A released edition keeps its threshold and gains no example. Each example that's still held keeps its gloss, form, note and variant there. Labels aren't fixed in that way: they go by today's profiles, so correcting a profile can change them.

**What readers get.** The routes for entries, pairs, minimal pairs and the inventory send just what the search found, in the edition that the path names. The rules below are proved of the search (src/dictionary.stet, src/search.stet, src/minimal_pairs.stet and src/inventory.stet). That a route hands it the filters, `limit` and cursor that the reader sent is only tested. "Enough" means that edition's `min_signers` or more. That no withdrawal is half done is checked on every search.
- Each variant has exactly those of its examples that are still held and were approved for that edition. Its `signers` is the number of different people who signed them.
- A variant is established exactly when it has enough signers, and has a label exactly when enough of them have that label.
- The same goes for a confirmed sign, its `signers` and its labels, counting only the people with a published example of that very form.
- So at least three different people who consent today stand behind each established variant, confirmed sign and label.
- A variant's `forms` has all of its confirmed signs and no others, with the most signers first and ties by form.
- Each variant that a search returns fits the search. Looking up a gloss, with no label, misses no variant that has a published example with the features asked for.
- Each sign that `pairs` returns has a published example, and differs from the form asked about in just the feature that it names. Its `is_established` is true exactly when its variant is established.
- Each minimal pair is two confirmed signs with different glosses, which differ in just the feature that it names. It fits the filters, and has each sign's own count and just the labels that both have.
- Following the cursors lists each minimal pair exactly once, in order and no more than `limit` to a page, even if others are withdrawn meanwhile.
- Each value in the inventory is one that a confirmed sign has, and a page has no more than `limit`. Its counts, and that it misses nothing, are only tested.

**What's hidden from readers** (src/privacy.stet). An entry depends only on the edition's threshold, its published examples and their variants, and the count of signers and the labels of each variant and each confirmed sign. So nothing else about who signed, their profiles or what's unpublished can show in it, even in its order. The same holds for the list of confirmed signs, which is all that the minimal pairs and the inventory are worked out from.

That doesn't prove that a signer can't be identified:
- The counts and labels give some things away, as the list for signers says above.
- An example's note and id count as published. Only an editor can see that a note names nobody. That ids don't show the order of recording is only tested, and the proof assumes that no two are the same.
- It doesn't cover `pairs`, how entries are split into pages, refusals or timing.

## What's only tested
- That a route reads its query correctly and refuses a name that it doesn't take, that a search of entries without a gloss, or of `pairs`, misses nothing, and that their pages and the inventory's come in order and repeat nothing. That a minimal pair's labels are in order. A plain model (src/model.tests) checks every edition's entries, searches, pages, pairs, minimal pairs and inventory over generated steps, with three glosses and thresholds of 3 to 5.
- That no route's reply, cursor or refusal tells a reader or another contributor who signed an example, or that signer's profile. src/privacy.tests compares servers that differ only in that. Timing isn't hidden (see NOTES.md).
- Who may read what, and that a valid request is accepted and does just what it asks. So it's proved that an editor made each approval, merge or correction, and, apart from a correction's variant and `join`, only tested that it's the one that they asked for.
- That a search doesn't go over the store again for each gloss. It may go over it once, which took 0.08 s for 100,000 examples that the edition lacked.
- That a page of minimal pairs or of the inventory takes under a second. test/large_edition.stet runs the built server with 100,000 examples, 2,000 confirmed signs and two million pairs.
- That no two accounts share a participant code, which the store checks at each change.
- That a withdrawal, by the signer or by an editor, survives crashes and races, and is erased from the server's files within a day. That an editor's is refused unless it has the signer's exact name.
- That a correction is whole after a crash or a race, and that a signer can still withdraw after many. test/corrections.stet respells all 10,000 of a signer's examples after each of ten editions. By hand, it still worked after 95 such rounds.
- That any variant can be given any gloss with room for it, by merging and joining the variants that a refusal names.
- That there's always room to log in and withdraw, and that a reader gets 200 or 503. test/room_to_withdraw.stet and test/crowd.stet fill the built server at `256M`, and then have every signer withdraw. src/idempotency.tests checks that no request makes the store grow when a contributor repeats it.
- That a demotion applies at once and survives a restart, that admins who demote each other at once leave an admin, and that `GET /roles` lists all the staff and nobody else.
- That the last admin can't delete their account, even in a race. That's also checked as each change is saved.
- The spelling of terms, the merge suggestions and the quotas. test/quotas.stet runs the built server at those quotas.

The scripts in slow/ try larger stores, readers and floods of requests. Each takes about a minute, so `stet test` leaves them out. To run one:

    stet build && stet build slow/readers.stet -o tmp/script
    tmp=$PWD/tmp; (cd "$(mktemp -d)" && PROGRAM=$tmp/main PORT=8099 URL=http://127.0.0.1:8099 $tmp/script 2>log || tail log)

NOTES.md has the rules that must always hold, and the smaller ones.
