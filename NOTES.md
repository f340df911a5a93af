# Notes

## Open questions
- **How many signers are "enough"?** The spec doesn't say. It's 3, and an editor may ask for more in an edition, but never for fewer.
- **Who is a contributor?** Here it's the signer, with an account of their own. Nobody can consent for them, so there's no place for a guardian. There's no password reset either, so a signer who is locked out has to ask an editor to remove their examples.
- **Is one account one person?** The service can't know. A researcher gives each signer the study's participant code, and no two accounts may share one.

## What must always hold
1. Only I can give or withdraw my consent, and nothing is recorded about me without it.
2. What I withdraw is gone at once from every edition, old or new.
3. A variant is called established, or given a regional or generational label, only while enough different consenting signers support that. I count once, however often I was recorded.
4. Variants are never merged without an editor's approval.
5. Nothing is published until an editor has approved it and released an edition, and later work doesn't rewrite a released edition.
6. Two signs are linked only if they differ in exactly one of handshape, location and movement.
7. Readers aren't told who signed an example, or that signer's community or age group.
