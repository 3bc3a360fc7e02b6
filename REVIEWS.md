# Reviews

## 2027-01-07, at bfdb6dc
**No bug found.** The gaps below were each seen on the running server, and are for the owner.

### What was tried
- 150 random histories, with ties, fast clocks, voids and chains of corrections, against a model
  written for this review. All 1,770 statuses and loads agreed, as did each page of `GET /recalls`,
  and the cows on `GET /withheld`.
- Odd times (year 0, a leap second, nanoseconds, far offsets), odd tags, misspelled and repeated
  fields, and bad cursors and limits.
- Strangers, retries with and without the same body, and races: one correction, key or tag from 24
  callers, and two managers who revoke each other.
- Killing the server during writes. All 371 that it had answered were there after a restart.
- Ten years of a 300-cow dairy, with 2.2 million milkings. With its tanks cleaned as usual,
  `GET /withheld` took under 0.1 s a page, and `GET /recalls` under a second.

### For the owner to decide, worst first
1. **Two clocks can make withheld milk look clear, with no warning** (README's Limits). A withheld
   cow's milking into tank 1 is dated 30 seconds ahead. A true clock then dates a transfer to tank
   2, and a collection of tank 1. Tank 2 is clear, and the load's `recall` is `none`. Likewise, a
   treatment 40 seconds ahead and then a milking by a true clock leave the cow withheld and her tank
   clear. Should milk that was already on record count for an entry that's recorded after it?
2. **`GET /recalls` stops answering once there's enough history.** README gives 507 at 1,800,000
   withheld milkings, counting one for each treatment that covers it. It comes sooner, and a large,
   well-run dairy can get there. In one of 3,000 cows, ten start a course each day, of four daily
   doses at 96 hours. They're milked three times a day into a waste tank, and one load is open. On
   the release build, `?limit=1` took 0.9 s after three years. After seven, one call in six got 500.
   After eight (1,400,000), every call got 507, so the open load couldn't be listed at all.
   - A tank that's never cleaned gets there another way. With ten years of 300 cows, all treated
     each quarter, and no cleanouts, a full page got 507. Once every load had a notice, `?limit=1`
     took 14 s once and got 503 twice. That tank's status took 8 s.
3. **Correcting a fast clock's collection can close its recall** (the ticket asks for this). A load
   of withheld milk is dated 40 seconds ahead, and a true clock cleans its tank a second later. It's
   `open`. Correct its time by one second, and it's `none`, though no buyer was told. If it was first
   entered for the wrong tank, correcting the tank gives `none` too.
4. **`GET /withheld` can name a medicine that isn't what keeps her out** (NOTES.md's open question).
   With Penicillin yesterday for 96 hours, and Vitamins three hours ago for 2, she's shown by
   Vitamins, until the Penicillin's end. The end is right, but a milker may take it for a mistake.
5. **A new docket reopens a recall, and hides who was told** (README says that it reopens). After
   a `notified` load's docket is corrected, the new collection is `open` with no `notices`, and
   doesn't name the one that it replaced. The buyer may be told twice.
6. **Lookalike tags, and unrecorded pickups** (README's Limits) are as described. `A12`, `Ａ12`,
   `A 12`, and that with two spaces, were accepted as four cows. A tank that's cleaned with no
   collection on record is clear, and nothing shows where its withheld milk went.
