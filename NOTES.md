# Notes

## Open questions
None.

## Rules that must always hold
1. I'm never shown more shares than an offer or a bid holds, or more than I asked for.
2. If my request has a `limit` member, I get either a quote that keeps to that price or no quote.
3. I'm only shown trades that a market accepts: whole lots, and all or none of a whole offer or bid.
4. My cost or my proceeds are exactly my shares at their prices, with one fee for each market that's
   used. I pay my commission exactly once if my order trades anything, and not at all if it doesn't.
5. A purchase never exceeds my budget, and what's filled and what's left add up to what I asked for.
6. Every market in my sale brings in more than its fee, even when `is_best` is false.
7. My quote is for the order that I sent, from each market's latest stored snapshot of that stock.
8. No stale market is used, even one that went stale while my order waited, and every market that's
   left out for that is named.
9. When my purchase or my sale is called the best, no other split is better.
10. With at most eight whole offers and odd lots on offer, my purchase is within README.md's bounds
    on its shares and its cost, even when `is_best` is false.
11. Only the feed can change the offers and bids. A preview changes nothing, and a late or repeated
    snapshot never replaces a newer one.
12. My snapshot is never refused as `full` while a stale one takes up room.
13. No reply gives away the feed's key.
14. The server stays within the memory that README.md gives.

## Other rules
These are the ones that neither SPEC.md nor README.md gives.

The owner has decided these:
- The limit is a buyer's only guard against a dear last share. With 99 shares on offer at 10 and a
  whole 100 at 1,000, an order for 100 with no limit is quoted at 100,000.
- A split may pass over a cheaper offer on the same market.
- A whole offer has to be in whole lots too, so one of 150 shares on a market with lots of 100 is
  never taken.
- Don't raise the limit on a large order's work, which is the same for sales and purchases.
- "Taking the highest bids first" goes down the bids by price, with ties in the order of `--market`
  and then of the snapshot, selling all that fits to each. It stops at the first lot or whole bid
  that reaches the target. A market that doesn't bring in more than its fee is left out, and its
  shares stay unsold.
- When a sale doesn't cover its commission, the reply gives no reason for its empty quote.
- Previews have no sign-in or rate limit, since the ports are private.
- Bids are never compared with offers.
- An invalid snapshot leaves the market's last one in use until that goes stale, as a lost one does.

The spec is silent on these:
- A `null` quantity or budget counts as missing, in a sale too.
- A request with several faults is told of just one.
- The message for a misspelled member may suggest the right one.
- Money in quotes, such as `"4.95"`, is read as that number.
- All markets trade in one currency, and nothing is rounded to cents.
- Among equally good splits, the same snapshots and the same order of `--market` give the same one.
- A stock that no market has sent isn't an error. Its quote is empty, and every market is stale, as
  after a restart. To say that it has nothing on offer, a market sends a snapshot with no offers.
- If the server's clock is set back, a snapshot that's now over a second ahead counts as stale, and
  any fresh one replaces it.
- A snapshot takes one place on the board, with or without `bids`, and a fresh one always keeps it.
- When a full board needs room, it drops one stale snapshot, which needn't be the oldest. That one
  doesn't come back into use if the clock then changes.
- A full board keeps up with 10,000 snapshots a second, and answers new stocks as promptly as those
  that it holds, however many of its rows are stale. Memory doesn't grow with the number of updates.
