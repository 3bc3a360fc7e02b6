# Notes

## Rules that must always hold
1. A cow stays withheld until her last period ends. A new treatment never shortens her wait.
2. A tank that a withheld cow's milk has reached, directly or through any chain of transfers, is
   blocked until that tank has been emptied and cleaned.
3. What counts is when things happened, and not when they were entered. A late treatment blocks the
   same tanks as a prompt one.
4. A blocked tank names every cow and treatment that caused it, and no others. A tank with no cause
   is clear.
5. Only veterinarians record or correct treatments, and only milkers record or correct milkings,
   transfers and cleanouts. Only collectors record or correct collections, and they write nothing
   else. Only managers record or void notices. Someone who isn't signed in sees nothing.
6. No entry, collection or notice is ever lost or rewritten. A mistaken one stays on record, with who
   voided it and why.
7. Once a manager has been told that a token is revoked or replaced, it no longer works, whichever
   account it's for, and nothing more is saved under it.
8. No cleanout is ever dated ahead of the moment that it was recorded.
9. No account is added, no token is replaced or revoked, and no cow or tank is renamed, without a
   record of who did it and when. That record is never altered or lost, and shows nothing of a
   token.
10. A standing collection that took withheld milk is listed for recall until a standing notice has
    named each treatment that caused it, however old it is, however late the entries came, and
    whatever was cleaned afterward. No other collection is listed. Each is shown just as
    `GET /collections/:id` shows it.
11. No collection or notice ever changes a tank's status or a cow's wait.
12. The list of withheld cows never shows a cow twice, or by a voided treatment.
13. Correcting only a load's docket never changes its causes.
14. Once a version has run on a database, no earlier one starts on it.
15. No cow or tank is added or renamed so that it matches another, even when callers race.
16. No upgrade merges, renames or loses a cow or a tank.

## Other rules
- A period includes the moment that the medicine is given, and not the moment that it ends. So a
  period of 0 hours withholds nothing. The longest is 876,600 hours, a century.
- Entries with the same time are taken in the order that blocks the most. A cleanout doesn't remove
  milk that enters or leaves at its own moment, and a chain of transfers at one moment carries milk
  all the way.
- A cleanout never stops a transfer or a collection that was already on record when it was done,
  even if a fast clock dated that later.
- A correction of a transfer or a collection that keeps its time, and the tank that the milk left,
  counts as on record from when the entry that it corrects did, through any number of them. Any
  other correction, and any that an older version recorded, counts from its own `recorded_at`.
- `GET /withheld` lists the cows that `GET /cows/:id` calls withheld, with the same
  `withheld_until`, so a cow stays listed until her last period ends. Each is shown by her standing
  treatment with the latest `given_at`, and then the higher id, even if that one's period is over or
  is 0 hours. Her item names no second treatment, even if an earlier one is what keeps her out.
- A transfer never clears its source, even if it emptied it. Only a cleanout does.
- Every entry has to give its time. Otherwise a cleanout that was sent late could clear a tank.
- An entry may be any amount late, back to the year 0 in UTC.
- Milking a withheld cow, or a transfer out of a blocked tank, is recorded and never refused.
- An entry that names an unknown cow or tank gets 404, and a transfer from a tank to itself gets 400.
- Any veterinarian may void any treatment, any collector any collection, and any milker any of the
  other entries. One person is enough, and a manager's own token can't.
- Voiding can't be undone, and a second try gets 409. Record the entry again instead.
- Voiding or correcting a treatment is the only way to shorten a cow's wait.
- A new tag or tank's name gets 400 if it has an invisible character, or any but an ordinary space
  inside it. The two joiners are the exception, inside a Persian or Indic word or number.
- While two older cows' tags match, renaming either to the tag that she already has gets 409. The
  same goes for tanks.
- When tags are compared, a dot above an i is part of the letter, however it's typed.
- Names, tags, medicines, dockets and `told` have up to 200 characters, and reasons up to 2,000.
- Accounts, cows and tanks are never deleted, and an account's name and role never change.
- Ending a token waits for a write that it's making. A read that has begun may still be answered.
- A token that an older version issued for account 1 gets 401.
- A rename to the same name is on record like any other, and so is revoking a revoked token.
- Replacing a token ignores `Idempotency-Key`, so each retry replaces it again, and is on record.
- A retry of a revocation is sent its earlier answer, and doesn't end a token that was issued since.
- A retry of a collection is sent its earlier answer, with the causes as they were then. If that
  was over 1 MiB, it gets 409 `already_done` instead.
- `GET /collections` lists the entries alone, without `causes`, `notices` or `recall`.
- A notice for a voided collection gets 409, since that has no causes.
