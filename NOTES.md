# Notes

## Rules that must always hold
1. A cow stays withheld until her last period ends. Only voiding or correcting a treatment shortens
   her wait. The list of withheld cows never shows her twice, or by a voided treatment.
2. A tank that a withheld cow's milk has reached, directly or through any chain of transfers, is
   blocked until that tank has been emptied and cleaned. Only a cleanout says that it has, and never
   a transfer, a collection or a notice.
3. A blocked tank names every cow and treatment that caused it, and no others. A tank with no cause
   is clear.
4. What counts is when things happened, and not when they were entered. A late treatment blocks the
   same tanks as a prompt one.
5. No cleanout is ever dated ahead of the moment that it was recorded.
6. A standing collection that took withheld milk is listed for recall until a standing notice has
   named each treatment that caused it, however old it is, however late the entries came, and
   whatever was cleaned afterward. No other collection is listed. Each is shown just as
   `GET /collections/:id` shows it. Correcting only its docket never changes its causes.
7. Only veterinarians record or correct treatments, and only milkers record or correct milkings,
   transfers and cleanouts. Only collectors record or correct collections, and they write nothing
   else. Only managers record or void notices. Someone who isn't signed in sees nothing.
8. Once a manager has been told that a token is revoked or replaced, it no longer works, whichever
   account it's for, and nothing more is saved under it.
9. No entry, collection or notice is ever lost or rewritten. A mistaken one stays on record, with
   who voided it and why.
10. No account is added, no token is replaced or revoked, and no cow or tank is renamed, without a
    record of who did it and when. That record is never altered or lost, and shows nothing of a
    token.
11. No cow or tank is added or renamed so that it matches another, even when callers race. None is
    ever lost, and no upgrade merges or renames one.
12. Once a version has run on a database, no earlier one starts on it.

## Other rules
**Times**
- A period includes the moment that the medicine is given, and not the moment that it ends. So a
  period of 0 hours withholds nothing. The longest is 876,600 hours, a century.
- Entries with the same time are taken in the order that blocks the most. A cleanout doesn't remove
  milk that enters or leaves at its own moment, and a chain of transfers at one moment carries milk
  all the way.
- Every entry has to give its time, since a cleanout that was sent late could otherwise clear a
  tank. That time may be any amount in the past, back to the year 0 in UTC.

**Entries**
- Milking a withheld cow, or a transfer out of a blocked tank, is recorded and never refused.
- An entry that names an unknown cow or tank gets 404, and a transfer from a tank to itself gets
  400.
- Anyone in the role that records an entry may void it, whoever recorded it, with no second person.
  That can't be undone, and a second try gets 409. Record the entry again instead.

**Text**
- Names, tags, medicines, dockets and `told` have up to 200 characters, and reasons up to 2,000.
- A new tag or tank's name gets 400 if it has an invisible character, or any but an ordinary space
  inside it. The two joiners are the exception, inside a Persian or Indic word or number.
- When tags are compared, a dot above an i is part of the letter, however it's typed.
- While two older cows' tags match, renaming either to the tag that she already has gets 409. The
  same goes for tanks.

**Tokens, changes and retries**
- Ending a token waits for a write that it's making. A read that has begun may still be answered.
- A rename to the same name is on record like any other, and so is revoking a revoked token.
- A retry with an `Idempotency-Key` is sent its earlier answer. So a collection's shows the causes
  as they were then, and a revocation's doesn't end a token that was issued since. If a collection's
  answer was over 1 MiB, its retry gets 409 `already_done` instead.
- Replacing a token ignores `Idempotency-Key`, so each retry replaces it again, and is on record.
