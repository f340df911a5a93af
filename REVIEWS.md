# Reviews
The three bugs below have since been fixed. So have a full server that refuses a withdrawal, a correction that one observation blocks, the 413 and the misspelt filter.

## 2027-01-09, second review, of aba1aea
The code is the same as in the review below, whose bug is still open. This one looked elsewhere, and found two more ways for a withdrawal to fail. Both leave the data whole, and the signer gets an error.

Both start from this server. It has `STET_MEMORY=512M`, and 120,000 approved observations of 10,000 glosses, with short terms and notes of 20 bytes. One signer has an example of every gloss, and 60 others have about 1,800 each. An edition is out. The whole process uses about 200 MB, so it's well under the half that README.md asks for.

### Bug 1: a stranger can fill the server, and so block a withdrawal and all recording
**Input.** A stranger joins under 12 names. Each sends `PUT /me/consent` again and again, with a new `idempotency-key` every time, until it gets 507. That was 735,000 requests, and took 44 s on loopback. The signer with 10,000 examples then sends `DELETE /me/consent`.

**Right answer.** 204, with their examples gone from the edition (SPEC.md, and rule 2 in NOTES.md). NOTES.md lets a full server refuse, but the operator left room, and no observation was added. Someone with no role shouldn't be able to keep another person's examples published, or to stop the researchers' work.

**What it did.** The process grew to 355 MB. The withdrawal got 503 `unavailable`, as did an editor's for that signer, and the examples stayed published. A restart didn't cure it, and no route lets an admin remove or disable the stranger's accounts. The library says that it keeps such keys for a day, which I didn't wait out.

With 300 more names and up to 1,000 requests each, which took 8 s more, that withdrawal got 507, as did all of 300 recordings, and `inventory` got 503. After a restart, recording worked again, and the other two still failed. A signer with 1,800 examples could withdraw throughout. At `256M`, with 55,000 observations, `POST /join` got 503 too.

### Bug 2: a few readers can make withdrawals fail when several come together
**Input.** Four readers each ask for `GET /editions/1/inventory` in a loop. Ten of the signers with 1,800 examples withdraw, each as soon as the one before is answered.

**Right answer.** 204 for all ten, as there is with no readers. The stored data is under half of the limit, and only shrinks.

**What it did.** In three of four runs, two to four of them got 507 `memory`, and kept their examples. Some readers got 503. It also happened at `1G`, with 250,000 observations (353 MB) and eight readers. It passes by itself, since a retry worked within 2 s of the readers stopping. It didn't happen with one or two readers, or with a second between withdrawals. Nor did it with no `STET_MEMORY`, on 90,000 of the longest examples.

### For the owner to decide
The project names each of these gaps, and the review below doesn't list them. Each was tried.
1. **Restoring a backup undoes a withdrawal.** With a copy of the data from before Ana withdrew, her examples were published again, and their labels came back. Her consent was back too, so she could be recorded anew. README.md says that a withdrawal can't reach backups, but doesn't tell the operator to repeat the withdrawals after a restore.
2. **A gloss that names someone stays published after it's corrected.** "Seña de Dora Pérez" was corrected to "maestra", and the first edition still served the name. Only removing the example takes it out. NOTES.md has the editor check notes for names, and not glosses.
3. **A role can go to an impostor, who can then erase others' work for good.** A stranger joined as rosa@example.org, and the admin made that name an editor. The stranger listed the signers with their profiles, and withdrew one. "аna" with a Cyrillic а can also join beside "ana".
4. **A withdrawal can publish the group of the one who withdrew.** Three people from Managua and one from León signed a form. When one of the three withdrew, the label managua went with their example. Is the warning in README.md enough?
5. **A term with an invisible character, stored by the first release, can't be looked up.** Such an agua was listed, but `?gloss=` didn't find it, with or without that character. A correction cures only later editions. This matters only if that release held real data.

### What was tried, with nothing found
It was on the built server, apart from the last line.
- A withdrawal of 10,000 examples, with nothing else running, from a server that's a third to a half full: at `256M`, `512M` and `1G` with short texts, and at the last two with the longest. Each took under 2 s, and outlasted `kill -9`. Also 60 withdrawals at once, and `DELETE /me` at the quota.
- 33,000 confirmed signs. The slowest search of `minimal-pairs` took 0.4 s with varied forms, and 3.6 s when all had one location and movement.
- Correcting and reviewing a variant of 2,000 of the longest examples, among 90,000 others and under 16 readers, and reviewing it again after each of 150 editions.
- Six lists' cursors sent to the other lists and by another signer, and a cursor kept over a restart. Paging the review queue while approving it.
- Empty, repeated and malformed filters, odd paths and edition numbers, and odd fields in a body. A filter with a misspelt name is ignored. The log had no gloss, note, community or token.
- A data folder reached through a link, and one replaced while in use, where writes got 503. The first release's data, and going back to that release after a correction, which it refused. A stranger who had taken a new `ADMIN_NAME` got no role.
- In tests that I didn't commit: a deleted account's name, profile and old and new glosses left the files within a day, though the server was killed every two hours. For each character below U+20000, alone and beside accents, a stored term could be typed back in.

## 2027-01-09, of b0bfc03
One bug was found. It needs a small memory limit and a signer with thousands of examples.

### Bug: a withdrawal fails with 500 on a server that's under half full
**Input.** Start a new server with `STET_MEMORY=128M`. Record and approve 25,000 observations of (w, chin, tap), ten to a gloss, each with a note of 20 bytes. Give 10,000 of them to one signer, and the rest to two others. Release an edition. The whole process now uses 58 MB. That signer sends `DELETE /me/consent`.

**Right answer.** 204, with their examples gone from the edition (SPEC.md, and rule 2 in NOTES.md). They're within their quota, and the operator has kept the data under half of the limit, as README.md says to. NOTES.md allows a refusal only when memory is full, or after many corrections. There were none, and the server still accepts new recordings.

**What it did.** It answered 500 `unsure`: "this needs more than a request's memory limit of 100663296 bytes: it may have been done, so check before you try again". Nothing was withdrawn, and the examples stayed published. A retry 20 s later got 500, as did an editor's withdrawal for them, and `DELETE /me` got 507. The withdrawal worked after a restart.

It also failed, in each of four runs, at `256M` with 20,000 observations that have the longest texts (105 MB). It worked for a signer with 3,000 examples in the first case, and 5,000 in the second. It worked for 10,000 at `256M` with short texts, and at `512M` and `1G` with the longest.

### For the owner to decide
The project names each of these gaps. Each was tried, and could hurt a signer or a reader.
1. **A full server can keep a signer from withdrawing.** Once recordings got 507, so did a withdrawal of 10,000 examples, and after a restart it got 503. Raising the limit cured that, and at `256M` one of 3,000 worked. NOTES.md doesn't say that logging in may get 507 too. It did for both a signer and an editor, though not for the admin. Should recording stop while there's still room for the largest withdrawal?
2. **Labels can give away one person's group.** Two people from Managua and one from León signed a form, and a fourth person's form was merged in. The variant had the label managua and its confirmed sign didn't, so the one who signed the other form is from Managua. Is it enough to warn signers of that?
3. **A note that names its signer stays published after it's rejected.** "Dora, the teacher in León" was approved, released and then rejected, and that edition still served it. Only removing the example takes it out, but NOTES.md offers "removes or rejects it" as if either would do.
4. **One person can pass for three.** A researcher joined under three names, consented, and gave each account a participant code. Once an editor approved their examples, the variant was established and labelled.
5. **One observation can block a correction.** A single rejected agua (w, chin, tap) made correcting agau (w, chin, tap) get 409 `sign_exists`. That's the open question in NOTES.md.
6. **Many corrections can block a withdrawal.** With 10,000 of the longest examples respelt after every edition, it worked after 50 rounds and got 413 after 60, for the signer and for an editor. Withdrawing them one at a time worked. Real use is unlikely to reach this.

### What was tried, with nothing found
All of it was on the built server.
- 40 runs of 500 random steps against a separate model: recording, review, merges, splits, corrections, withdrawals, profile changes, releases and `kill -9`. Every edition's entries, pairs, minimal pairs and inventory matched, with filters and with pages as small as one item.
- The staff routes as a stranger, a contributor, a researcher and an editor. A recording repeated with its idempotency key, also after a withdrawal and a crash. 300 races of two corrections, a recording, a withdrawal and a release.
- Odd glosses (accents, SignWriting, private-use and invisible characters, URL marks), bad JSON, bad cursors and the longest cursor.
- 100,000 examples of 96,000 glosses, with short and with the longest texts, before and after every gloss was corrected. No page took over 0.7 s alone, and 64 readers at once were all answered. A gloss with 2,000 forms was read, and half of them merged and corrected.
- Data from the program before corrections, which read the same. A second server on the same folder, and a journal cut short, which both refused to start and said why.
