# Notes

## Open questions
None.

## Rules that must always hold
1. I'm never shown more shares than an offer holds, or more than I asked for.
2. If my request has a `limit` member, I get either a quote that keeps to that price or no quote.
3. I'm only shown trades that a market accepts: whole lots, and all or none of a whole offer or bid.
4. A purchase's cost is exactly my shares at their prices, plus the fee of each market that's used,
   once, plus my commission. It never exceeds my budget, and what's filled and what's left add up to
   what I asked for.
5. No stale market is used, and every market that's left out for that is named.
6. When my purchase is called the best, no other split gets me more shares, or as many for less.
7. Only the feed can change the offers and bids. A preview changes nothing, and a late or repeated
   snapshot never replaces a newer one.
8. My quote is for the order that I sent, from each market's latest stored snapshot of that stock.
9. No reply gives away the feed's key.
10. My snapshot is never refused as `full` while a stale one takes up room.
11. I'm never shown a sale of more shares than my quantity or a bid holds, below my limit, or on a
    stale market.
12. My proceeds are exact, and every market in my sale brings in more than its fee, even when
    `is_best` is false.
13. When my sale is called best, no other split is better.
14. I pay my commission exactly once if my order trades anything, and not at all if it doesn't.
15. If I send no commission, my reply is just what it was before there were commissions.
16. With at most eight blocks on offer, my purchase is within README.md's bounds on its shares and
    its cost, even when `is_best` is false.
17. However long my order waits, it isn't quoted from a snapshot that went stale meanwhile.
18. The server stays within the memory that README.md gives.

## Other rules
The owner has decided these:
- The limit is before all fees, so the average price after fees can be above a buyer's limit, or
  below a seller's.
- The commission is one more of the order's fees, and belongs to no market. So it comes out of a
  budget, and a target is what's raised after it.
- The best purchase has the most shares, and then the least cost. The limit is the investor's guard
  against a dear last share: with 99 shares on offer at 10 and a whole 100 at 1,000, an order for
  100 with no limit is quoted at 100,000.
- The best sale has the most proceeds, and then the fewest shares. If its target can be reached, it
  has the fewest shares that reach it, and then the most proceeds.
- A large order takes about 20 ms, or up to 30 ms for the hardest, and gets a good split with
  `is_best` false. With more than eight blocks, that can be much worse than the best, and with more
  than eight whole offers or bids, it may miss much that could be filled. Sales and purchases have
  the same limit on work. Don't raise it.
- A large sale is never worse than taking the highest bids first. That goes down the bids by price,
  with ties in the order of `--market` and then of the snapshot, selling all that fits to each. It
  stops at the first lot or whole bid that reaches the target. A market that doesn't bring in more
  than its fee is left out, and its shares stay unsold.
- A snapshot replaces both sides at once, and takes one place on the board. If it has no `bids`, its
  market is stale for sales alone. Bids are never compared with offers.
- A `null` for `bids`, `side`, `target`, `limit` or `commission` is invalid.
- Of two snapshots with the same `as_of`, the first is used, even if their offers or bids differ.
- A split may pass over a cheaper offer on the same market. Lots apply to each offer, so a whole
  offer of 150 shares on a market with lots of 100 is never taken.
- An invalid snapshot leaves the market's last one in use until that goes stale, as a lost one does.
- A sale that doesn't cover its commission sells nothing, and the reply gives no reason.
- Under overload, an order of 1,000 shares on deep books may get `busy`.
- The feed signs its snapshots. Previews have no sign-in or rate limit, since the ports are private.

The spec is silent on these:
- A large order gets `busy` if its turn hasn't come after a second. One whose turn has come is
  finished, so its quote can arrive just after that.
- A `null` quantity or budget counts as missing, in a sale too. A request with several faults is
  told of just one.
- Money in quotes, such as `"4.95"`, is read as that number, in a commission as anywhere else.
- A misspelled member is invalid, and the message may suggest the right one. A misspelled
  `commission` counts as an attempt to send one, so rule 15 doesn't keep that hint from it.
- A fresh snapshot without `bids` isn't stale to the board, so it keeps its room on a full one.
- All markets trade in one currency, and nothing is rounded to cents.
- A stock that no market has sent isn't an error. Its quote is empty, and every market is stale. To
  say that it has nothing on offer, a market sends a snapshot with no offers.
- After a restart, every market is stale until its next snapshot.
- If the server's clock is set back, a snapshot that's now over a second ahead counts as stale, and
  any fresh one replaces it.
- When a full board needs room, it drops one stale snapshot, which needn't be the oldest. That one
  doesn't come back into use if the clock then changes.
- A full board keeps up with 10,000 snapshots a second, and answers new stocks as promptly as those
  that it holds, however many of its rows are stale. Memory doesn't grow with the number of updates.
- Among equally good splits, the same snapshots and the same order of `--market` give the same one.
