# Reviews

## 2027-01-08, after expected sales were added to a shop's statement
**No bug found.**

### What was tried
All of it was over HTTP, against the running server and Postgres.
- 60 random histories of 220 steps, with both currencies and most kinds of correction. Every ten
  steps, the statements and the profit, shops and owed reports agreed with a separately written model.
- Renewals with gaps, overlaps and second copies. Odd amounts, rates, dates, names, searches and cursors.
- A stranger, a shop asking for another's rows, a token revoked in the middle of a request, a changed
  ADMIN_TOKEN, and a shop's 500 reports an hour.
- Up to 16 callers at once adding issues, subscribing one reader, shipping, delivering, reporting and
  repeating one key. A report racing both an undone shipment and a change of its copies.
- A kill during 600 writes, then a restart and a retry of them all. Each was counted once.
- The largest values, 40,000 subscriptions, and a million deliveries with as many payments.

### For the owner to decide
1. **A new shop can be told to set aside too little.** B reports 36 of 40 sold. A, which has never
   reported, has 40 copies at 5 USD. A's statement expects 20 sold and a `likely_due` of 100.00, even
   when staff read it, while the profit report counts 36 and 180.00. The ticket asks for the same
   estimate in both, but that would show A how B sells. It's the open question in NOTES.md.
2. **Profit that isn't marked as estimated can still fall.** A shop reports 10 sold at 450,000 LBP,
   with an expected rate of 45,000. That's 100.00 of revenue, `unpaid` and not `estimated`. It pays in
   full at 90,000, and the revenue becomes 50.00. README.md's Limits allow this.
3. **A wrong shipping date is hard to put right once a shop has reported.** Ship issue 1 with no date,
   so that it's today, and take a report on it. Undoing the shipment gets 409, and so does shipping
   issue 2 on its real date last June. Staff have to withdraw every report on issue 1 and enter them
   again. This could catch someone who's entering back issues. No sum is affected.
4. **A search for a reader needs the same accents and hamza.** `ELIE` doesn't find Élie, and `احمد`
   doesn't find أحمد. A clerk might then add the reader again, and their renewal would count as lapsed.

### Speed
- The profit reports were slower than README.md's 0.1 s and 3 s. In a release build with 100 issues,
  the full list took 0.9 s for 600 shops (60,000 deliveries), and 9 s for 10,000 shops (a million).
  One late issue took 0.35 s and 6 s. README.md doesn't say how many shops its figures are for.
- A statement with a million unreported issues got 500 in two tries of four. No magazine comes near that.

## 2027-01-08, a second look, where the review above didn't go
**Two bugs found.** Neither changes a sum of money.

### Bugs
1. **One renewal is counted for several copies, so a dropped copy shows as renewed.**
   - Input: add issues 1 to 9. Give one reader subscriptions for 1-6 and 2-3, as in NOTES.md's example.
     Ship 1 to 3, renew the second copy as 4-9, and ship 4 to 6. Then `GET /reports/renewals`.
   - Right answer: 2 `due`, 1 `renewed`, 50.0%. The reader had two copies, renewed once, and is owed one
     copy of issue 7. NOTES.md says "A dropped second copy counts as due and not renewed, since a paid
     copy was lost", which the owner settled in an earlier ticket. The two don't end together.
   - It gave 2 `due`, 2 `renewed` and 100.0%. Without 4-9 it gives 0 of 2, so one payment made two renewals.
   - Likewise, six copies for 1-5, 1-6 and so on to 1-10, with one renewal for 6-12, give 6 of 6 once
     issue 10 ships. And 1-6, 2-7 and 8-13 give 2 of 2, while 1-6, 2-3 and 7-12 give 1 of 2.
   - NOTES.md's "A renewal has to start later and end later" is met in these, so read alone it allows them.
2. **Listing what each reader is owed takes minutes for a large readership.**
   - Input: add and ship issues 1 to 3. Add 20,000 readers, each with one subscription of 12 issues for
     60 USD. Read every page of `GET /reports/owed/readers`.
   - Right answer: a few seconds at most. Every page of `GET /subscriptions` took 0.5 s in all, and
     `GET /reports/owed` 0.05 s. README.md's Limits don't mention this list.
   - It took 128 s, after a vacuum and analyze. 5,000 readers took 9 s and 10,000 took 32 s, so twice the
     readers take about four times as long. Once issue 4 was added, the 20,000 took 27 s. The figures
     were right, and a magazine of a thousand or two wouldn't notice.

### What was tried
All of it was over HTTP, against the built server and Postgres 15. Nothing else went wrong.
- Renewals for readers with several staggered copies, back issues and free issues.
- Books written by two earlier builds (79946df and 6126dae), then opened by this one while the old one
  ran. Figures, tokens and idempotency keys carried over.
- A dump and restore, three copies starting at once on an empty database, and a database with another
  time zone and date style.
- The link to Postgres cut about 1,300 times during 900 writes, which were retried under their keys. Each
  was counted once. Of 500 payments sent with no key over such a link, none was doubled.
- Odd idempotency keys, another shop's key, a retry after a withdrawal, and a retry of 240 shares.
- 200 shops reporting at once, 64 clerks, 48 profit reports at once, and one shop flooding its statement.
- Across two copies: a shipment racing the undoing of the one before, a report racing its delivery's
  removal, and two publishers revoking each other.
- The profit, shops and owed lists at several page sizes, which gave the same rows.

### For the owner to decide
1. **Back issues and free issues count as renewals.** A new reader takes 7-10, and then buys back issues
   5-6. That's 1 of 1 renewed, and buying issue 2 as well makes them one who came back. A reader with 1-3
   who is given issue 4 free, and then leaves, is 1 of 2 renewed.
2. **Copies that end together hide a loss.** A library with 30 copies of 1-6 renews one, and the rate is
   100%. NOTES.md says that they're due once, but also that a dropped copy counts as not renewed.
3. **A rate that's a thousand times too small is accepted.** An advertisement for 8,950,000 LBP with the
   rate typed as `89.500` is booked as 100,000.00, and not 100.00. A void puts it right, if it's noticed.
4. **Undoing a shipment leaves new readers without that issue.** Ship issue 1 by mistake, enter three
   issues for a new reader, and undo the shipment. They keep 2-4, and nothing lists who was affected.
   NOTES.md allows this.
5. **An unshipped issue's shop lines show sales.** With 40 copies at 5 USD sent ahead to a shop that sells
   three in four, `GET /reports/profit/2` has a line with 30 `sold` and 150.00 `usd`. The issue's
   `newsstand` is rightly 0, so the lines don't add up to it.
