# Notes

## What must always hold
1. Only I can give my consent, from an account of my own, and not even a guardian can give it for me. Only I or an editor can withdraw it. Nothing is recorded about me without it.
2. Whoever withdraws my consent, my profile and examples are gone at once from every edition, old or new, and nobody else's are touched. So is a single example that I withdraw. A withdrawal that has been saved is never undone.
3. A variant is established, a sign is confirmed, and either has a label, only while enough different consenting signers support that. Enough is three, or more if the edition asks for more. I count once, however often I was recorded. A sign counts only those who signed that very form, even after a merge.
4. Variants are never merged without an editor's approval, so a correction merges only into the variant that its editor named. All the observations of one sign are in one variant, and a variant has one gloss.
5. Only an editor or an admin changes a gloss. A correction is made whole or not at all, and it loses no observation and approves none.
6. Nothing is published until an editor has approved it and released an edition, and later work doesn't rewrite a released edition.
7. Two signs are linked only if they differ in exactly one of handshape, location and movement. A minimal pair is two confirmed signs, and an edition lists each of its minimal pairs exactly once.
8. A list never ignores a filter that it was sent. A withdrawal between pages never makes a remaining minimal pair, or a remaining value of the inventory, repeat or go missing.
9. Readers aren't told who signed an example, or that signer's community or age group. They get only the count of signers, and the supported labels, of each variant and each confirmed sign.
10. Only an admin changes a role, and neither a change of roles nor a deleted account leaves the service without an admin.
11. I can always log in and withdraw, whatever researchers, readers or strangers have sent. No contributor can stop recording by repeating a request.

## Other rules

### Signers and withdrawals
- A signer has one community and one age group, so use groups that people don't age out of, such as a decade of birth. Only an editor may correct a profile.
- A withdrawal frees the signer's participant code.
- Withdrawing one example doesn't stop a researcher from recording that sign anew.
- An editor who withdraws for a signer gets 409 `wrong_signer` if the name differs at all, even in case. The service can't tell whether the signer asked.
- An editor who lists a signer's examples or withdraws for them gets the same 404 for an unknown id as for an account that doesn't consent.
- If the disk fails or fills before a withdrawal's examples are erased, reads and most writes get 503 until they have been.
- Once the server is full, an idempotency key is ignored when a member of staff withdraws their own consent or example.

### Roles
- A new role applies from that member's next request, and their consent and examples stay.
- Of two admins who demote each other at once, at most one succeeds. Of two last admins who leave at once, one stays.
- The last admin can still withdraw consent. Their refused `DELETE /me` changes nothing.

### Recording and editing
- Glosses, features, communities, age groups and participant codes are free text of 1 to 120 bytes. They're stored in lower case with single spaces, so a notation mustn't rely on case. Invisible characters, such as a zero-width space, are dropped. Accents count.
- An observation's note, of up to 1,000 bytes, is published as written. Neither it nor the form can be edited, so a mistaken one has to be recorded again.
- Only variants of the same gloss can be merged, and a merged variant takes later observations of any of its forms.
- A decision that names an observation which has since been withdrawn or moved is refused whole, with 409, or with 404 if that left the variant empty.
- Even a rejected observation of the new gloss can get a correction 409 `sign_exists`.
- A correction with `join` whose variant already has that gloss is just a merge.
- A variant's old spelling plays no part in later recordings, in merges or in the quota of a gloss.
- An edition's title has up to 200 bytes and can't be blank. Its `min_signers` is 3 to 1,000.

### Lists
- In `pairs`, a partner may have any gloss, and may be an isolated example.
- All text is in byte order, so "ñu" comes after "zorro". A page of `pairs` never splits a gloss, so it may run over its `limit`.
- A filter with an empty value, as a form's blank field sends, filters nothing. A name that the list doesn't take gets 400 even then, and the message names the first such one. A filter that's sent twice gets 400.
- In `minimal-pairs` and `inventory`, a `from` that isn't one of that list's cursors gets 400.
- The time that a search takes may hint that a gloss or the service has unpublished observations, though not what or whose they are.
