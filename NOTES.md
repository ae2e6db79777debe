# Notes

## Open questions about the spec
None.

## Rules that must always hold
1. Subscription money earned plus money still unearned equals money received, to the cent.
2. A subscription, advertisement, cost or shop's payment keeps the dollar value that it had at its
   recorded rate.
3. An issue earns nothing until it ships.
4. Once a shop reports, its real returns count, and the estimate doesn't.
5. No shop is counted as selling or returning more copies than it was sent.
6. A shop sees and reports only its own copies, and only the publisher sees the reports.
7. A request that an account sends again within a day, under its idempotency key, isn't counted twice.
8. A subscription that isn't void has exactly one share for each issue that it promises.
9. A token that's been revoked or replaced does nothing more, even in a request that was half sent.
10. A subscription whose start staff didn't choose never leaps over an unshipped issue that the reader
    lacks when it's entered.
11. Once ADMIN_TOKEN is changed, nothing but the new one signs in as account 1.
12. What a shop has paid equals what its bills have collected plus its credit, to the cent, at the
    rates recorded on receipt.
13. No bill is settled beyond its amount, and no shop has both credit and something due in one currency.
14. A shop learns nothing of what another has paid or owes.
15. Each of a shop's deliveries of a shipped issue is on its statement exactly once: as a bill if it's
    reported, and as expected if it isn't.
16. An expected sale is never a bill. It adds nothing to `due`, and uses up no credit.
17. No rate below 1,000 is accepted, and whatever is already in the books at one keeps its value.
18. One subscription never counts as the renewal or return of more than one other.
19. Correcting a shipping date changes no sum, and issues' dates stay in order.

## Other rules
- The books are in US dollars.
- Issues are numbered one after another, from any first number, and ship in that order. The first
  issue's number is final.
- An issue that hasn't shipped can be renamed. Only a date for it gets `not_shipped`.
- Only the latest shipment can be undone, and only while no shop has a report on that issue.
- No payment or shipment may be dated in the future. The date of a shop's payment decides which bills
  it settles. No other payment's date affects any report, or where a subscription starts.
- A gap in a reader's issues counts whether or not those issues have been added. A void subscription
  promises nothing. Every other refusal comes before `first_issue_needed`.
- Staff may choose any start, back to the first issue in the books. A share of an issue that has
  shipped is earned at once, and an overlap with another subscription is a second copy.
- A subscription's odd cents go to its last issues. It may be free, and then still owes copies.
- Voiding a subscription doesn't move the reader's later ones, and undoing a shipment moves none.
- There are no refunds. A mistake can be voided, which takes all of it off the books.
- A subscription is due when its last issue ships, so the latest issue's renewal rate can still rise.
- Every cost belongs to an issue, so overheads go to the one in preparation. A cost counts at once,
  and an issue shows a loss until it ships.
- An advertisement is entered when it's paid for, and is earned when its issue ships.
- Late entries, voids and reports change the profit of issues that have shipped. No period is closed.
- A shop has one delivery of each issue. Staff change it to send more copies, until the shop reports.
- A delivery's price can be changed at any time. One in pounds carries the rate that's expected, which
  values only what's estimated or still due. If that's below 1,000, any change to the delivery's
  copies or price has to correct it too.
- A shop's payment may be for nothing, as a cost may. It never changes, but for being voided for good.
- A report of no sales, or of free copies, is a bill for nothing, and is listed in the statement.
- A bill is due until its last pound is paid, even if what's left is worth less than half a cent.
- Settling follows the books as they now stand. A void, a backdated payment, a changed price, or a
  late or withdrawn report can move money between issues, and payments block none of those.
- A report's sales and returns add up to the copies sent. Lost copies that aren't paid for are returns.
- A shop can repeat its report, but can't change it until staff withdraw it.
- A shop may send 500 reports an hour, and then gets 429. Each copy of the server counts by itself,
  from when it started. Staff have no limit, and can report for the shop.
- A shop's history is its reports on the latest six issues that it has reported on, added together.
  So each new report can move the estimates of other issues. Half a copy counts as returned.
- In the profit reports, a shop with no history is estimated from the other shops', or as returning
  half if none has any. On its statement it's always estimated as returning half.
- A shop may learn from its own ids how many deliveries and payments there are.
- A subscription has at most 240 issues, and a delivery a million copies. A payment or a delivery
  is worth at most ten million dollars. Amounts and rates have at most two decimal places.
- A search for nothing but accents or vowel marks finds every reader, as an empty one does.
- Replacing a reader's details without an `address` clears the address.
- `/healthz` says that the server is up, and doesn't ask the database.
