# Reviews

## 2027-01-09, of 4d3a833

No quote broke a rule. Two bugs were seen, both on a full board.

### Bugs

**1. A full board takes up to 40% more memory than README.md tells operators.**
- Input: with 16 markets and `--max-age 10m`, send each market a snapshot of 15,625 stocks, with 64
  offers and 64 bids in each. Then update every snapshot once, with a random 50 to 64 of each.
- Right: at most 770 MB. README.md says "A board that's full on both sides takes up to 770 MB, and
  one with only offers up to 440 MB", and an operator would set a memory limit by that.
- Seen: 741 MB was resident after the first round, and **1,091 MB** after the second, though the
  board then holds less. It stayed there through eight such rounds. With only offers, it went from
  414 MB to **580 MB**. A board that has 50 to 64 from the start takes 631 MB.
- Bug 2's input passes both figures too, for a moment: 871 MB, or 543 MB with only offers.

**2. When a full board has all gone stale, one new stock stops the server for a quarter of a
second.** This is minor, since a feed that sends again loses nothing.
- Input: with `--max-age 20s`, fill the board as in the first round above, and wait 21s, as in an
  outage of the feed. Then send snapshots of new stocks, 10,000 in one second, and a few previews.
- Right: each is answered promptly. README.md says that a full board "drops stale ones without
  slowing the server down".
- Seen: about **1,600 of the 10,000 got no receipt**, in each of two runs, and a preview of one
  share waited 200 ms. The same traffic for stocks that the board already held lost none, and no
  preview took over 4 ms. A single new stock's receipt took 260 to 350 ms, or 140 ms on a board
  with one offer and one bid in each snapshot.

### For the owner to decide

README.md or NOTES.md allows each of these, but they could hurt a user.

- **A large purchase's cost has no bound, even with just two whole offers.** On the books below,
  460,050 shares are quoted at **7,809,501**, with `is_best` false, while 460,100 are quoted at
  7,002,001. So 50 fewer shares cost 807,500 more. The best is 7,001,501: all that's offered at 10
  but 50 on EAST, WEST's whole offer, and 40,100 at 20 on NORTH. NOTES.md accepts a much worse split
  "with many whole offers". Is it acceptable with two?
  - EAST: fee 0, lot 1, 140,000 at 10, and a whole 80,100 at 20.
  - WEST: fee 1, lot 100, 50,000 at 10, and a whole 200,000 at 20.
  - NORTH: fee 0, lot 100, 30,000 at 10, and 140,000 at 20.
- **An invalid snapshot leaves sold-out offers in use.** EAST offered 100 at 10, and then sent 0 at
  10 and 100 at 12, which is invalid for its 0. A purchase of 100 was still quoted at 1,000, as the
  best, and EAST wasn't named as stale. That lasts up to `--max-age`. Should it go stale at once?
- **A sale that doesn't cover its commission looks just like one with no buyers.** One share with a
  bid of 10, a fee of 1 and a commission of 9 gets an empty quote with a `commission` of 0. This is
  the open question in NOTES.md.

### What was tried

All of it was on the built server, over UDP.
- About 150,000 generated purchases and sales, with budgets, targets, limits and commissions, on up
  to 16 full books. Each quote was added up again, and each sale was compared with taking the
  highest bids first. About 109,000 were compared with a separate exact search, including 10,000
  with `is_best` false. Every best split was the best, and the rest kept to README.md's bounds.
- The edges of a budget and a target with a commission, the largest and smallest amounts, odd
  spellings of numbers, `null` and repeated members, odd ids, time zones, and the edges of staleness.
- Unsigned, altered, repeated and late snapshots, a restart, and a second server on the same ports.
- Oversized datagrams over IPv6, deeply nested JSON, and 3,000 large orders at about 1,000 a second.
  Each of those orders got a quote or `busy` in about a second at most, and the feed and small
  orders kept working.

## 2027-01-09, of 6f3904e

This looked where the review above didn't. The code hasn't changed, so that review's two bugs are
still open. No quote broke a rule, and one more bug was seen.

### Bugs

**3. A steady feed of new stocks stops the server again and again, with no outage.** Like bug 2,
it's minor, and it may have the same cause. But it recurs, under traffic that NOTES.md names.
- Input: with 16 markets and `--max-age 20s`, send 10,000 snapshots a second for 80s, evenly. Each
  is for a new stock, on the next market in turn, is dated now, and has 64 offers and 64 bids. The
  board is full after 25s, and its rows go stale one by one.
- Right: each gets a prompt receipt. NOTES.md says "A full board keeps up with 10,000 snapshots a
  second, whether they're refused or its rows go stale one by one."
- Seen: once the board was full, the server stopped **about every 5s, for 80 to 250 ms**, and a
  preview of one share waited too. In two runs, **9,192 and 14,582 of the 800,000 got no receipt**.
  The server used about a third of one core. The same traffic over a fixed 250,000 stocks lost
  none, and no preview took over 40 ms.
- With the default `--max-age` of 5s, it stopped about every 20s, for 260 to 590 ms, and 11,363 got
  no receipt. Sending each new stock to all 16 markets lost 9,668 at 5s, and 3,104 at 20s.
- With `--max-age 24900ms`, only about 1,000 rows are stale when the board fills. One run lost just
  45, but three lost 6,785 to 17,099. In the two of those that were timed, the pauses grew longer.

### For the owner to decide

README.md or NOTES.md allows each of these, but they could hurt a user.

- **A large purchase can cost far too much with no whole offers at all.** Large lots are enough. On
  the books below, 210,000 shares are quoted at **2,601,000**, with `is_best` false, while 260,000
  are quoted at 2,602,000. The best is 2,102,000: both lots, and 10,000 at 10. With lots of 10,000
  on 14 markets, and dear offers at 1,000, another quote was 4.8 times the best. Is that "a good
  split"?
  - Two markets each have fee 0, lot 1, 30,000 at 10, and 100,000 at 20.
  - Two more each have fee 0, lot 100,000, and 100,000 at 10.01.
- **Twelve whole offers can hide a third of an order.** One market, with fee 0 and lot 1, has nine
  whole offers of 340,001 at 10, and three of 333,000 at 10.01. A purchase of 999,000 gets 680,002,
  though the three fill it exactly. Make them bids, with the prices swapped, and a sale of 1,000,000
  with a target of 9,000,000 is **2,193,179.98 short**, though the three raise 9,990,000. Both have
  `is_best` false. An app shouldn't then tell the investor that the rest can't be had.
- **An order of 1,000 shares can count as large, and get `busy`.** On 16 markets with 40 to 64
  offers and bids each, it takes about 1 ms. Beside 500 orders a second for 100,001 shares, it
  typically waited 670 ms, and 352 of 995 got `busy`. Orders of 10 shares were still prompt. Should
  an ordinary order queue behind the largest ones?
- **A large order's quote can be stale when it's sent.** Under that load, with `--max-age 250ms`,
  quotes arrived with snapshots that were 1s old, though newer ones had been stored. Age is judged
  before the order waits. That matters little at 5s, but much at under a second.
- **A flood of large orders takes about 250 MB,** at 5,000 a second on an almost empty board.
  README.md gives operators only the board's memory.

### What was tried

All of it was on the built server, over UDP on the loopback address.
- A full board, at 10,000 full snapshots a second, for 80 to 115s at a time. Updates and refusals
  lost none, and a new stock on a board that was all fresh took about 10 ms. Over five million tiny
  snapshots of new stocks, memory leveled off at under 180 MB.
- About 35,000 orders, mostly large, while the feed rewrote their books 1,600 times a second, on
  four cores and on one. Each quote added up against the very snapshots that it cited. SIGTERM with
  large orders waiting ended the server cleanly within 20 ms.
- Floods of up to 50,000 small or 20,000 large orders a second. A feed beside them lost nothing.
- About 8,400 quotes with `is_best` false, of up to 1,000,000 shares, against a separate exact
  search. Purchases by quantity and sales kept to README.md's bounds, and the worst cost 2.6% too
  much. The bad splits above had to be built by hand.
- A search for the slowest order. The worst that was found took 22 to 37 ms from run to run.
- Wrong types for `whole`, `side` and `limit`, members repeated by way of an escape, numbers of
  60,000 digits, 7,000 members, the years 0 and 9999, a leap second, odd options, and README.md's
  example.

Not tried: changing the system's clock, or listening on anything but the loopback address.
