# Notes

## Open questions
- **May a label give away its signers' group?** The spec asks for labels, and rule 7 hides profiles. But a variant with 3 signers and the label "managua" shows that all of its examples are from Managua. A label that comes or goes with one example, between editions or at a withdrawal, shows that example's group. And `signers: 1` shows that a variant's examples are by one person, as does their vanishing together at a withdrawal. Preventing that would mean hiding supported labels or the examples, so these are published. Contributors should hear of it before they consent.
- **How many signers are "enough"?** The spec doesn't say. It's 3, and an editor may ask for more in an edition, but never for fewer.
- **Who is a contributor?** Here it's the signer, with an account of their own. Nobody can consent for them, so there's no place for a guardian.
- **How does a signer withdraw if they've lost their password?** They can't: a session lasts 30 days, and a password can't be reset or changed. An editor can remove their examples one by one, but has to open every variant to find them. Their consent and profile stay, so they can still be recorded. The alternative is to let an editor withdraw for a signer who asks in person, which loosens rule 1.
- **Who may remove an admin?** Nobody can, not even an admin added by a new `ADMIN_NAME`, unless they delete their own account. So one who leaves the project can still read every profile. Until that's decided, make no second admin. The alternatives are to let admins demote each other, or to rank the operator's admin above the rest.
- **May the time that a search takes hint at unpublished work?** Looking up a gloss takes about 0.3 µs longer for each observation of it that the edition lacks. So a patient reader could tell that a gloss has been recorded many times, though not how or by whom. The alternative is an index for each edition, whose memory would grow with every release.
- **Is one account one person?** The service can't know. A researcher gives each signer the study's participant code, and no two accounts may share one.

## What must always hold
1. Only I can give or withdraw my consent, and nothing is recorded about me without it.
2. What I withdraw is gone at once from every edition, old or new.
3. A variant is called established, or given a regional or generational label, only while enough different consenting signers support that. I count once, however often I was recorded.
4. Variants are never merged without an editor's approval. All the observations of one sign are in one variant, and a variant has one gloss.
5. Nothing is published until an editor has approved it and released an edition, and later work doesn't rewrite a released edition.
6. Two signs are linked only if they differ in exactly one of handshape, location and movement.
7. Readers aren't told who signed an example, or that signer's community or age group. They get only each variant's count of signers, and its supported labels.

## Other rules
- Anyone may join under any free name, even someone else's email address. So before giving a role, an admin has to ask that person which name they joined with.
- Glosses, features, communities, age groups and participant codes are free text of 1 to 120 bytes. They're stored in lower case with single spaces, so a notation mustn't rely on case. Invisible characters, such as a zero-width space, are dropped. Accents count.
- Only observations with the same gloss and form are clustered. Only variants of the same gloss can be merged, and a merged variant takes later observations of any of its forms.
- A variant's signers and labels count only the examples that are approved in that edition, across all of its forms.
- A signer has one community and one age group, so use groups that people don't age out of, such as a decade of birth. Only an editor may correct a profile, and that recalculates the labels in every edition.
- An observation can't be edited. An editor removes or rejects it, and a researcher records it again.
- An observation's note, of up to 1,000 bytes, is published as written. The editor has to see that it doesn't identify anyone.
- A decision that names an observation which has since been withdrawn or moved is refused whole, with 409, or with 404 if that left the variant empty.
- Consenting again brings nothing back. Withdrawing one example doesn't stop a researcher from recording that sign anew.
- A withdrawal can't reach the operator's backups, or what a reader has already saved.
- A pair's signs may have the same gloss, and may be isolated examples. Each partner says whether it's established.
- Entries and pairs are in the byte order of their glosses, so "ñu" comes after "zorro". A page of pairs never splits a gloss, so it may run over its `limit`.
- A signer may have 10,000 observations, and a gloss 2,000. One more gets 409.
