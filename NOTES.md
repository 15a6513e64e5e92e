# Notes

## Open questions
- **Are sales previewed too?** No. The spec speaks of offers, cost and a budget, so every order buys.
- **Is up to 30 ms close enough to "about 20 ms" for a large order?** It's taken to be. Some orders
  on full books of nearly all whole offers take that long, and less work would change their quotes.

## Rules that must always hold
1. I'm never shown more shares than an offer holds, or more than I asked for.
2. If my request has a `limit` member, I get either a quote that keeps to that price or no quote.
3. I'm only shown trades that a market accepts: whole lots, and all or none of a whole offer.
4. The cost is exactly my shares at their prices, plus the fee of each market that's used, once. It
   never exceeds my budget, and what's filled and what's left add up to what I asked for.
5. No stale market is used, and every market that's left out for that is named.
6. When the reply says that its split is the best, no other gets me more shares, or as many for less.
7. Only the feed can change the offers. A preview changes nothing, and a late or repeated snapshot
   never replaces a newer one.
8. My quote is for the order that I sent, from each market's latest stored snapshot of that stock.
9. No reply gives away the feed's key.
10. My snapshot is never refused as `full` while a stale one takes up room.

## Other rules
The owner has decided these:
- The limit is before fees, so the average price after fees can be above it.
- The best split has the most shares, and then the least cost. The limit is the investor's guard
  against a dear last share: with 99 shares on offer at 10 and a whole 100 at 1,000, an order for
  100 with no limit is quoted at 100,000.
- A large order takes about 20 ms at most, and gets a good split with `is_best` false. With many
  whole offers, that can be much worse than the best. Don't raise the work limit.
- Of two snapshots with the same `as_of`, the first is used, even if their offers differ.
- A split may pass over a cheaper offer on the same market. Lots apply to each offer, so a whole
  offer of 150 shares on a market with lots of 100 is never taken.
- The feed signs its snapshots. Previews have no sign-in or rate limit, since the ports are private.

The spec is silent on these:
- A `null` quantity or budget counts as missing. A request with several faults is told of just one.
- All markets trade in one currency, and nothing is rounded to cents.
- A stock that no market has sent isn't an error. Its quote is empty, and every market is stale. To
  say that it has nothing on offer, a market sends a snapshot with no offers.
- After a restart, every market is stale until its next snapshot.
- An invalid snapshot leaves the market's last one in use until that goes stale.
- If the server's clock is set back, a snapshot that's now over a second ahead counts as stale, and
  any fresh one replaces it.
- When a full board needs room, it drops all of its stale snapshots. They don't come back into use
  if the clock then changes.
- A full board keeps up with 10,000 snapshots a second, whether they're refused or its rows go stale
  one by one. Memory doesn't grow with the number of updates.
- Among equally good splits, the same snapshots and the same order of `--market` give the same one.
