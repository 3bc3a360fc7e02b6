# Reviews

## 2027-01-07, at bfdb6dc
**No bug found.** The gaps below were each seen on the running server, and are for the owner.

### What was tried
- 150 random histories, with ties, fast clocks, voids and chains of corrections, against a model
  written for this review. All 1,770 statuses and loads agreed, as did each page of `GET /recalls`,
  and the cows on `GET /withheld`.
- Odd times (year 0, a leap second, nanoseconds, far offsets), odd tags, misspelled and repeated
  fields, and bad cursors and limits.
- Strangers, retries with and without the same body, and races: one correction, key or tag from 24
  callers, and two managers who revoke each other.
- Killing the server during writes. All 371 that it had answered were there after a restart.
- Ten years of a 300-cow dairy, with 2.2 million milkings. With its tanks cleaned as usual,
  `GET /withheld` took under 0.1 s a page, and `GET /recalls` under a second.

### For the owner to decide, worst first
1. **Two clocks can make withheld milk look clear, with no warning** (README's Limits). A withheld
   cow's milking into tank 1 is dated 30 seconds ahead. A true clock then dates a transfer to tank
   2, and a collection of tank 1. Tank 2 is clear, and the load's `recall` is `none`. Likewise, a
   treatment 40 seconds ahead and then a milking by a true clock leave the cow withheld and her tank
   clear. Should milk that was already on record count for an entry that's recorded after it?
2. **`GET /recalls` stops answering once there's enough history.** README gives 507 at 1,800,000
   withheld milkings, counting one for each treatment that covers it. It comes sooner, and a large,
   well-run dairy can get there. In one of 3,000 cows, ten start a course each day, of four daily
   doses at 96 hours. They're milked three times a day into a waste tank, and one load is open. On
   the release build, `?limit=1` took 0.9 s after three years. After seven, one call in six got 500.
   After eight (1,400,000), every call got 507, so the open load couldn't be listed at all.
   - A tank that's never cleaned gets there another way. With ten years of 300 cows, all treated
     each quarter, and no cleanouts, a full page got 507. Once every load had a notice, `?limit=1`
     took 14 s once and got 503 twice. That tank's status took 8 s.
3. **Correcting a fast clock's collection can close its recall** (the ticket asks for this). A load
   of withheld milk is dated 40 seconds ahead, and a true clock cleans its tank a second later. It's
   `open`. Correct its time by one second, and it's `none`, though no buyer was told. If it was first
   entered for the wrong tank, correcting the tank gives `none` too.
4. **`GET /withheld` can name a medicine that isn't what keeps her out** (NOTES.md's open question).
   With Penicillin yesterday for 96 hours, and Vitamins three hours ago for 2, she's shown by
   Vitamins, until the Penicillin's end. The end is right, but a milker may take it for a mistake.
5. **A new docket reopens a recall, and hides who was told** (README says that it reopens). After
   a `notified` load's docket is corrected, the new collection is `open` with no `notices`, and
   doesn't name the one that it replaced. The buyer may be told twice.
6. **Lookalike tags, and unrecorded pickups** (README's Limits) are as described. `A12`, `Ａ12`,
   `A 12`, and that with two spaces, were accepted as four cows. A tank that's cleaned with no
   collection on record is clear, and nothing shows where its withheld milk went.

## 2027-01-07, at 4c80ee7
This one looked where the review above didn't. **It found two small bugs,** both in tags that aren't
in English. Apart from those, it saw no wrong answer from this version.

### Bugs, worst first
In both, the first cow was treated two hours ago for 96 hours. `GET /cows?tag=` with the second
spelling finds nothing, so the milker adds her, and milks that new cow into tank 1. The new cow is
`"withheld":false`, and tank 1 is `"blocked":false`. Tanks' names get 201 in the same way.

1. **An invisible character still makes a second cow, in Persian or Hindi.**
   - Input: `POST /cows` with `{"tag":"۱۲"}`, which is 12 in Persian digits, and then with
     `{"tag":"۱\u200c۲"}`, which has a zero-width non-joiner between them. Digits don't join, so it
     changes nothing that can be seen. Persian keyboards have that character on Shift+Space.
   - Right answer: the second is refused. NOTES.md says that a new tag "gets 400 if it has an
     invisible character".
   - What it did: 201 for both. So too for `دارا` and `دار\u200cا`, and for `१२` and `१\u200d२`.
     src/cows.tests accepts a non-joiner on purpose, but in a word where it changes a letter's shape.
2. **A Turkish tag in another case makes a second cow.**
   - Input: `POST /cows` with `{"tag":"Işık"}`, and then with `{"tag":"IŞIK"}`, which is that name in
     capitals. Likewise `İnci` and then `inci`.
   - Right answer: 409 for the second, and `?tag=` finds her by either. NOTES.md says that tags are
     "unique regardless of case", and README's lookalikes make no exception for case.
   - What it did: 201 for both. `straße` and `STRASSE`, and `ΟΔΟΣ` and `οδος`, rightly get 409.

### For the owner to decide, worst first
1. **Going back a version can clear a tank and hide a recall, with no warning.** The build at
   d3cc9b5 still starts on this version's database, or goes on running beside it. On this version, a
   transfer and a collection of withheld milk are 40 seconds ahead, and their tank is cleaned. Then
   the transfer's destination and the load's docket are corrected, as in the ticket's cases 6 and 7.
   This version says blocked and `open`. The older one, on the same rows, says clear, and lists no
   recall. README only says that builds from before `GET /changes` won't start. Should later ones be
   refused too?
2. **`GET /recalls` slows down if leftover milk is carried over,** even though every tank is cleaned
   daily. A 300-cow dairy milks three times a day, and sends two loads. It uses two silos in turn, and
   pumps what's left in one into the other before cleaning it. No load is open. On the release build:
   - After three years a call took 0.5 s. With 8 callers at once, 3 calls in 40 got 500, and with 12,
     15 in 60 did. A dairy that carries nothing over had no 500s from 20 callers.
   - After ten years a call took 5.5 s. With 20 callers, 11 got 500, and the rest took 13 s.
3. **In that dairy, one slip never clears.** One withheld milking on the first day opened all 2,190
   loads of the three years, and a silo was still blocked. That's what SPEC.md says, since no amount
   is too small to count. README doesn't warn that both silos must be empty and clean at once to end it.

### What else was tried, and held
- Two copies of the server on one database, whose role had an odd time zone, date style and default
  isolation. Four callers made 23,320 corrections while five others read. No tank, cow or load ever
  looked clear, and no cause was doubled.
- The second half of that, with every database connection cut 61 times. Calls got 503, and retries
  under the same key saved each correction exactly once.
- Upgrades from the real builds at 4f61822, e50ed5b and d3cc9b5, with the old one still running. Lists,
  statuses, tokens and a retry's answer were kept. So was every list after `pg_dump` and `pg_restore`.
- A changed ADMIN_TOKEN, one idempotency key across accounts, routes and a replaced token, and a
  cursor from another list.
- NUL and half a surrogate pair in text, fractional and huge hours, and malformed `corrects`.
- Collecting a waste tank with 116,800 causes. It was recorded, in about 5 s.
