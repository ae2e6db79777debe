# Notes

## Open questions about the spec
- **Refunds.** The spec's equation has no place for money that's given back, so there are no refunds
  or cancellations. An entry that was a mistake can be voided, which takes all of it off the books.
  If readers do get money back, that needs a fourth term in the equation.
- **Which currency are the books in?** The spec says "to the cent", so they're in US dollars.
- **What counts as a renewal?** We took it to be a later subscription that leaves the reader with no
  issue missed. A reader who returns after a gap is counted apart.
- **What is a new shop expected to return?** It has no history, so we use the other shops'. Before
  any shop has reported, we assume half.

## Rules that must always hold
1. Subscription money earned plus money still unearned equals money received, to the cent.
2. A payment keeps the dollar value that it had at the rate recorded on receipt.
3. An issue earns nothing until it ships.
4. Once a shop reports, its real returns count, and the estimate doesn't.
5. No shop is counted as selling or returning more copies than it was sent.
6. A shop sees and reports only its own copies, and only the publisher sees the reports.
7. A request that's sent again under the same idempotency key isn't counted twice.
