# Notes

## Open questions
- **Should an admin be able to remove strangers' accounts?** Accounts take memory, so rule 12 needs a limit on them, which is one for each 128 KB of the memory limit. At `256M` that's 2,048, which one address can use up in under three hours. Nobody else can then join until the operator raises the limit, since only its owner can delete an account.

## What must always hold
1. Only I can give my consent, and only I or an editor can withdraw it. Nothing is recorded about me without it.
2. Whoever withdraws my consent, my profile and examples are gone at once from every edition, old or new, and nobody else's are touched. So is a single example that I withdraw.
3. A variant is called established, or given a regional or generational label, only while enough different consenting signers support that. I count once, however often I was recorded.
4. Variants are never merged without an editor's approval. All the observations of one sign are in one variant, and a variant has one gloss.
5. Nothing is published until an editor has approved it and released an edition, and later work doesn't rewrite a released edition.
6. Two signs are linked only if they differ in exactly one of handshape, location and movement.
7. Readers aren't told who signed an example, or that signer's community or age group. They get only the count of signers, and the supported labels, of each variant and each confirmed sign.
8. Only an admin changes a role, and neither a change of roles nor a deleted account leaves the service without an admin.
9. A sign is confirmed, labelled or in a minimal pair only while enough different consenting people back that very form. A merge doesn't pool them.
10. Every minimal pair of an edition is listed exactly once. A withdrawal between pages never makes a remaining pair, or a remaining value of the inventory, repeat or go missing.
11. Only an editor or an admin changes a gloss. A correction is made whole or not at all. It loses no observation, approves none, and merges only into the variant that its editor named.
12. I can always log in and withdraw, whatever researchers, readers or strangers have sent. No contributor can stop recording by repeating a request.
13. A list never ignores a filter that it was sent.

## Other rules
- Enough signers is 3. An editor may ask for more in an edition, but never for fewer.
- The contributor is the signer, with an account of their own. Nobody consents for them, not even a guardian.
- The participant code is the test of one person, so no two accounts may share one. A withdrawal frees it.
- Supported labels and counts are published, though they can show an example's group.
- The time that a search takes may hint that a gloss or the service has unpublished observations, though not what or whose they are.
- There's no password reset, since whoever could reset one could consent in the signer's place. A locked-out signer asks an editor to withdraw for them. Their account stays, and only its owner can consent again.
- An editor who withdraws for a signer has to send that signer's name exactly as `GET /signers` shows it, so even another case gets 409 `wrong_signer`. The service can't tell whether the signer asked.
- An editor who lists a signer's examples or withdraws for them gets the same 404 for an unknown id as for an account that doesn't consent.
- An admin may change any role but their own, even that of an admin made from the settings. It applies from that member's next request, a restart doesn't undo it, and their consent and examples stay. Of two admins who demote each other at once, at most one succeeds.
- The last admin's `DELETE /me` gets 409 `last_admin`, and changes nothing. They can still withdraw consent. Of two last admins who leave at once, one stays.
- `GET /roles` lists the researchers, editors and admins, and never a contributor.
- Anyone may join under any free name, even someone else's email address. So before giving a role, an admin has to ask that person which name they joined with.
- Glosses, features, communities, age groups and participant codes are free text of 1 to 120 bytes. They're stored in lower case with single spaces, so a notation mustn't rely on case. Invisible characters, such as a zero-width space, are dropped. Accents count. Terms that are already stored aren't respelled.
- Only observations with the same gloss and form are clustered. Only variants of the same gloss can be merged, and a merged variant takes later observations of any of its forms.
- A variant's signers and labels count only the examples that are approved in that edition, across all of its forms.
- A signer has one community and one age group, so use groups that people don't age out of, such as a decade of birth. Only an editor may correct a profile, and that recalculates the labels in every edition.
- An observation's form and note can't be edited. An editor removes or rejects it, and a researcher records it again.
- A corrected gloss shows at once to staff and signers, and to readers from the next edition. Editions that are already out keep the spelling that they had, and are searched by it (rule 5).
- Even a rejected observation of the new gloss can get a correction 409 `sign_exists`.
- A correction with `join` whose variant already has that gloss is just a merge.
- A variant's old spelling plays no part in later recordings, in merges or in the quota of a gloss.
- An observation's note, of up to 1,000 bytes, is published as written. The editor has to see that it doesn't identify anyone.
- A decision that names an observation which has since been withdrawn or moved is refused whole, with 409, or with 404 if that left the variant empty.
- Consenting again brings nothing back. Withdrawing one example doesn't stop a researcher from recording that sign anew.
- A withdrawal that has been saved is never undone. If the disk fails or fills before its examples are erased, reads and most writes get 503 until they have been.
- Once the server is full, a key on a member of staff's own withdrawal is ignored too.
- A withdrawal can't reach the operator's backups, or what a reader has already saved.
- In `pairs`, a partner may have any gloss, and may be an isolated example. Each partner says whether it's established.
- All text is in byte order, so "ñu" comes after "zorro". A page of `pairs` never splits a gloss, so it may run over its `limit`. A page of `minimal-pairs` or `inventory` never does.
- A filter with an empty value, as a form's blank field sends, filters nothing. A name that the list doesn't take gets 400 even then, and the message names the first such one.
- In `minimal-pairs` and `inventory`, a `from` that isn't one of that list's cursors gets 400.
- With 100,000 examples and 2,000 confirmed signs, any page of `minimal-pairs` or `inventory` takes under a second, even if they make a million pairs.
- A signer may have 10,000 observations, and a gloss 2,000. One more gets 409, and so does a correction that would take a gloss over that.
