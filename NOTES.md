# Notes

## Rules that must always hold
1. Subscription money earned plus money still unearned equals money received, to the cent.
2. A subscription that isn't void has exactly one share for each issue that it promises.
3. A subscription whose start staff didn't choose never leaps over an unshipped issue that the reader
   lacks when it's entered.
4. One subscription never counts as the renewal or return of more than one other.
5. A subscription, advertisement, cost or shop's payment keeps the dollar value that it had at its
   recorded rate. A rate below 1,000 that's already in the books still counts, a delivery's included.
6. No new rate below 1,000 is accepted.
7. An issue earns nothing until it ships.
8. Correcting a shipping date changes no sum, and issues' dates stay in order.
9. Once a shop reports, its real returns count, and the estimate doesn't.
10. No shop is counted as selling or returning more copies than it was sent.
11. What a shop has paid equals what its bills have collected plus its credit, to the cent, at the
    rates recorded on receipt.
12. No bill is settled beyond its amount, and no shop has both credit and something due in one currency.
13. Each of a shop's deliveries of a shipped issue is on its statement exactly once. If it's reported
    it's a bill. If not it's an expected sale, which adds nothing to `due` and uses up no credit.
14. A shop sees and reports only its own copies, and learns nothing of what another has paid or owes.
    Only the publisher sees the reports.
15. A token that's been revoked or replaced does nothing more, even in a request that was half sent.
    Once ADMIN_TOKEN is changed, nothing but the new one signs in as account 1.
16. A request that an account sends again within a day, under its idempotency key, isn't counted twice.

## Other rules
These are the ones that neither SPEC.md nor README.md gives.

### Issues, advertisements and costs
- Only the latest shipment can be undone, and only while no shop has a report on that issue.
- Every cost belongs to an issue, so overheads go to the one in preparation. A cost counts at once,
  and an issue shows a loss until it ships.
- An advertisement is entered when it's paid for.
- Late entries, voids and reports change the profit of issues that have shipped. No period is closed.

### Readers and subscriptions
- Staff may choose any start, back to the first issue in the books. A share of an issue that has
  shipped is earned at once.
- A gap in a reader's issues counts whether or not those issues have been added.
- A free subscription still owes copies, and a void one promises none.
- Voiding a subscription doesn't move the reader's later ones, and undoing a shipment moves none.
- A search for nothing but accents or vowel marks finds every reader, as an empty one does.
- Replacing a reader's details without an `address` clears the address.

### Shops
- A shop has one delivery of each issue. Staff change it to send more copies, until the shop reports.
- If a delivery's rate is below 1,000, any change to its copies or price has to correct the rate too.
- A report's sales and returns add up to the copies sent. Lost copies that aren't paid for are returns.
- A shop can repeat a report that it has made.
- A shop may send 500 reports an hour, and then gets 429. Each copy of the server counts by itself,
  from when it started. Staff have no limit.
- A shop's history is its reports on the latest six issues that it has reported on, added together,
  in whatever order they came. In an estimate, half a copy counts as returned.
- A report of no sales, or of free copies, is a bill for nothing, and is listed in the statement.
- A bill is due until its last pound is paid, even if what's left is worth less than half a cent.
- Settling follows the books as they now stand. A void, a backdated payment, a changed price, or a
  late or withdrawn report can move money between issues, and payments block none of those.

### Any request
- No payment or shipment may be dated in the future, or in the year 0. Of the dates of payments, only
  a shop's affects a report.
- A subscription, a cost or a shop's payment may be for nothing.
- A subscription has at most 240 issues, and a delivery a million copies. A payment or a delivery
  is worth at most ten million dollars. Amounts and rates have at most two decimal places.
- `/healthz` says that the server is up, and doesn't ask the database.
