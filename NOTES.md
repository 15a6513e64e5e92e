# Notes

## Open questions
The spec leaves these open. Each has the answer that the program gives today.

- **Are sales previewed too?** No. The spec speaks of offers, cost and a budget, so every order buys.
- **Does the limit price include fees?** No. It caps the price of each share, as an exchange's does,
  so the average price after fees can be above it.
- **Which split is best?** The one with the most shares, and among those the cheapest. So a last
  share is bought even if it takes another market's fee, or a high price that no limit rules out.
  With 99 shares on offer at 10 and a whole 100 at 1,000, an order for 100 is quoted at 100,000.
- **How long may a large order take, to get the best split?** About 20 ms, and then it gets a good
  one, with `is_best` false. With many whole offers, that can be much worse. On trial books of
  twelve offers at 10 to 15, the worst were 2% short of shares, or 9% dearer for each share.
- **Is `"limit":null` no limit?** Yes. A `null` quantity, budget or limit counts as missing. But
  JavaScript writes NaN as `null`, so an app that misreads a typed limit loses it with no warning.
- **Which of two snapshots with the same `as_of` is used?** The first, and the second gets
  `superseded` even if its offers differ. So a feed has to give each change a later time.
- **May a split pass over a cheaper offer on the same market?** Yes, when that lets it take an offer
  that must be taken whole. A market that enforces price priority might not trade it that way.
- **What are "minimum sizes"?** Lot sizes and whole offers. A lot size applies to each offer, so a
  whole offer of 150 shares on a market with lots of 100 is never taken.
- **Who supplies the snapshots?** A feed that signs them, on a UDP port of its own.
- **Who may ask for a preview?** Anyone who can reach the port, as often as they like. So one sender
  of several thousand large orders a second can leave other apps with no reply.

## Rules that must always hold
1. I'm never shown more shares than an offer holds, or more than I asked for.
2. I'm never shown a share that costs more than my limit price.
3. I'm only shown trades that a market accepts: whole lots, and all or none of a whole offer.
4. The cost is exactly my shares at their prices, plus the fee of each market that's used, once. It
   never exceeds my budget, and what's filled and what's left add up to what I asked for.
5. No stale market is used, and every market that's left out for that is named.
6. When the reply says that its split is the best, no other gets me more shares, or as many for less.
7. Only the feed can change the offers. A preview changes nothing, and a late or repeated snapshot
   never replaces a newer one.
8. My quote is for the order that I sent, from each market's latest stored snapshot of that stock.
9. No reply gives away the feed's key.

## Other rules
- All markets trade in one currency, and nothing is rounded to cents.
- A stock that no market has sent isn't an error. Its quote is empty, and every market is stale. To
  say that it has nothing on offer, a market sends a snapshot with no offers.
- After a restart, every market is stale until its next snapshot.
- An invalid snapshot leaves the market's last one in use until that goes stale.
- If the server's clock is set back, a snapshot that's now over a second ahead counts as stale, and
  any fresh one replaces it.
- Among equally good splits, the same snapshots and the same order of `--market` give the same one.
