# Reviews

## 2027-01-08, after expected sales were added to a shop's statement
**No bug found.**

### What was tried
All of it was over HTTP, against the running server and Postgres.
- 60 random histories of 220 steps, with both currencies and most kinds of correction. Every ten
  steps, the statements and the profit, shops and owed reports agreed with a separately written model.
- Renewals with gaps, overlaps and second copies. Odd amounts, rates, dates, names, searches and cursors.
- A stranger, a shop asking for another's rows, a token revoked in the middle of a request, a changed
  ADMIN_TOKEN, and a shop's 500 reports an hour.
- Up to 16 callers at once adding issues, subscribing one reader, shipping, delivering, reporting and
  repeating one key. A report racing both an undone shipment and a change of its copies.
- A kill during 600 writes, then a restart and a retry of them all. Each was counted once.
- The largest values, 40,000 subscriptions, and a million deliveries with as many payments.

### For the owner to decide
1. **A new shop can be told to set aside too little.** B reports 36 of 40 sold. A, which has never
   reported, has 40 copies at 5 USD. A's statement expects 20 sold and a `likely_due` of 100.00, even
   when staff read it, while the profit report counts 36 and 180.00. The ticket asks for the same
   estimate in both, but that would show A how B sells. It's the open question in NOTES.md.
2. **Profit that isn't marked as estimated can still fall.** A shop reports 10 sold at 450,000 LBP,
   with an expected rate of 45,000. That's 100.00 of revenue, `unpaid` and not `estimated`. It pays in
   full at 90,000, and the revenue becomes 50.00. README.md's Limits allow this.
3. **A wrong shipping date is hard to put right once a shop has reported.** Ship issue 1 with no date,
   so that it's today, and take a report on it. Undoing the shipment gets 409, and so does shipping
   issue 2 on its real date last June. Staff have to withdraw every report on issue 1 and enter them
   again. This could catch someone who's entering back issues. No sum is affected.
4. **A search for a reader needs the same accents and hamza.** `ELIE` doesn't find Élie, and `احمد`
   doesn't find أحمد. A clerk might then add the reader again, and their renewal would count as lapsed.

### Speed
- The profit reports were slower than README.md's 0.1 s and 3 s. In a release build with 100 issues,
  the full list took 0.9 s for 600 shops (60,000 deliveries), and 9 s for 10,000 shops (a million).
  One late issue took 0.35 s and 6 s. README.md doesn't say how many shops its figures are for.
- A statement with a million unreported issues got 500 in two tries of four. No magazine comes near that.
