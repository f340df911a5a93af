# Reviews

## 2027-01-09, of b0bfc03
One bug was found. It needs a small memory limit and a signer with thousands of examples.

### Bug: a withdrawal fails with 500 on a server that's under half full
**Input.** Start a new server with `STET_MEMORY=128M`. Record and approve 25,000 observations of (w, chin, tap), ten to a gloss, each with a note of 20 bytes. Give 10,000 of them to one signer, and the rest to two others. Release an edition. The whole process now uses 58 MB. That signer sends `DELETE /me/consent`.

**Right answer.** 204, with their examples gone from the edition (SPEC.md, and rule 2 in NOTES.md). They're within their quota, and the operator has kept the data under half of the limit, as README.md says to. NOTES.md allows a refusal only when memory is full, or after many corrections. There were none, and the server still accepts new recordings.

**What it did.** It answered 500 `unsure`: "this needs more than a request's memory limit of 100663296 bytes: it may have been done, so check before you try again". Nothing was withdrawn, and the examples stayed published. A retry 20 s later got 500, as did an editor's withdrawal for them, and `DELETE /me` got 507. The withdrawal worked after a restart.

It also failed, in each of four runs, at `256M` with 20,000 observations that have the longest texts (105 MB). It worked for a signer with 3,000 examples in the first case, and 5,000 in the second. It worked for 10,000 at `256M` with short texts, and at `512M` and `1G` with the longest.

### For the owner to decide
The project names each of these gaps. Each was tried, and could hurt a signer or a reader.
1. **A full server can keep a signer from withdrawing.** Once recordings got 507, so did a withdrawal of 10,000 examples, and after a restart it got 503. Raising the limit cured that, and at `256M` one of 3,000 worked. NOTES.md doesn't say that logging in may get 507 too. It did for both a signer and an editor, though not for the admin. Should recording stop while there's still room for the largest withdrawal?
2. **Labels can give away one person's group.** Two people from Managua and one from León signed a form, and a fourth person's form was merged in. The variant had the label managua and its confirmed sign didn't, so the one who signed the other form is from Managua. Is it enough to warn signers of that?
3. **A note that names its signer stays published after it's rejected.** "Dora, the teacher in León" was approved, released and then rejected, and that edition still served it. Only removing the example takes it out, but NOTES.md offers "removes or rejects it" as if either would do.
4. **One person can pass for three.** A researcher joined under three names, consented, and gave each account a participant code. Once an editor approved their examples, the variant was established and labelled.
5. **One observation can block a correction.** A single rejected agua (w, chin, tap) made correcting agau (w, chin, tap) get 409 `sign_exists`. That's the open question in NOTES.md.
6. **Many corrections can block a withdrawal.** With 10,000 of the longest examples respelt after every edition, it worked after 50 rounds and got 413 after 60, for the signer and for an editor. Withdrawing them one at a time worked. Real use is unlikely to reach this.

### What was tried, with nothing found
All of it was on the built server.
- 40 runs of 500 random steps against a separate model: recording, review, merges, splits, corrections, withdrawals, profile changes, releases and `kill -9`. Every edition's entries, pairs, minimal pairs and inventory matched, with filters and with pages as small as one item.
- The staff routes as a stranger, a contributor, a researcher and an editor. A recording repeated with its idempotency key, also after a withdrawal and a crash. 300 races of two corrections, a recording, a withdrawal and a release.
- Odd glosses (accents, SignWriting, private-use and invisible characters, URL marks), bad JSON, bad cursors and the longest cursor.
- 100,000 examples of 96,000 glosses, with short and with the longest texts, before and after every gloss was corrected. No page took over 0.7 s alone, and 64 readers at once were all answered. A gloss with 2,000 forms was read, and half of them merged and corrected.
- Data from the program before corrections, which read the same. A second server on the same folder, and a journal cut short, which both refused to start and said why.
