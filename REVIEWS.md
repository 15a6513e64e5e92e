# Reviews

## 2027-01-09, of 4d3a833

No quote broke a rule. Two bugs were seen, both on a full board.

### Bugs

**1. A full board takes up to 40% more memory than README.md tells operators.**
- Input: with 16 markets and `--max-age 10m`, send each market a snapshot of 15,625 stocks, with 64
  offers and 64 bids in each. Then update every snapshot once, with a random 50 to 64 of each.
- Right: at most 770 MB. README.md says "A board that's full on both sides takes up to 770 MB, and
  one with only offers up to 440 MB", and an operator would set a memory limit by that.
- Seen: 741 MB was resident after the first round, and **1,091 MB** after the second, though the
  board then holds less. It stayed there through eight such rounds. With only offers, it went from
  414 MB to **580 MB**. A board that has 50 to 64 from the start takes 631 MB.
- Bug 2's input passes both figures too, for a moment: 871 MB, or 543 MB with only offers.

**2. When a full board has all gone stale, one new stock stops the server for a quarter of a
second.** This is minor, since a feed that sends again loses nothing.
- Input: with `--max-age 20s`, fill the board as in the first round above, and wait 21s, as in an
  outage of the feed. Then send snapshots of new stocks, 10,000 in one second, and a few previews.
- Right: each is answered promptly. README.md says that a full board "drops stale ones without
  slowing the server down".
- Seen: about **1,600 of the 10,000 got no receipt**, in each of two runs, and a preview of one
  share waited 200 ms. The same traffic for stocks that the board already held lost none, and no
  preview took over 4 ms. A single new stock's receipt took 260 to 350 ms, or 140 ms on a board
  with one offer and one bid in each snapshot.

### For the owner to decide

README.md or NOTES.md allows each of these, but they could hurt a user.

- **A large purchase's cost has no bound, even with just two whole offers.** On the books below,
  460,050 shares are quoted at **7,809,501**, with `is_best` false, while 460,100 are quoted at
  7,002,001. So 50 fewer shares cost 807,500 more. The best is 7,001,501: all that's offered at 10
  but 50 on EAST, WEST's whole offer, and 40,100 at 20 on NORTH. NOTES.md accepts a much worse split
  "with many whole offers". Is it acceptable with two?
  - EAST: fee 0, lot 1, 140,000 at 10, and a whole 80,100 at 20.
  - WEST: fee 1, lot 100, 50,000 at 10, and a whole 200,000 at 20.
  - NORTH: fee 0, lot 100, 30,000 at 10, and 140,000 at 20.
- **An invalid snapshot leaves sold-out offers in use.** EAST offered 100 at 10, and then sent 0 at
  10 and 100 at 12, which is invalid for its 0. A purchase of 100 was still quoted at 1,000, as the
  best, and EAST wasn't named as stale. That lasts up to `--max-age`. Should it go stale at once?
- **A sale that doesn't cover its commission looks just like one with no buyers.** One share with a
  bid of 10, a fee of 1 and a commission of 9 gets an empty quote with a `commission` of 0. This is
  the open question in NOTES.md.

### What was tried

All of it was on the built server, over UDP.
- About 150,000 generated purchases and sales, with budgets, targets, limits and commissions, on up
  to 16 full books. Each quote was added up again, and each sale was compared with taking the
  highest bids first. About 109,000 were compared with a separate exact search, including 10,000
  with `is_best` false. Every best split was the best, and the rest kept to README.md's bounds.
- The edges of a budget and a target with a commission, the largest and smallest amounts, odd
  spellings of numbers, `null` and repeated members, odd ids, time zones, and the edges of staleness.
- Unsigned, altered, repeated and late snapshots, a restart, and a second server on the same ports.
- Oversized datagrams over IPv6, deeply nested JSON, and 3,000 large orders at about 1,000 a second.
  Each of those orders got a quote or `busy` in about a second at most, and the feed and small
  orders kept working.
