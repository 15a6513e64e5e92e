# What Would This Order Cost

The price on an investor's screen may apply to only the first few shares. This UDP server tells a
brokerage's app what a whole purchase would cost, or what a sale would bring in, before the order is
confirmed. No trade is placed, and nothing is saved.

A feed sends the server *snapshots*, each with one market's waiting offers and bids for one stock.
The server keeps the latest one for each market and stock in memory, on its *board*. When an app
sends an order, it gets back a *quote*: a split of the order across those markets, its exact cost or
proceeds, and what couldn't be filled. The split allows for each market's fixed fee, for the *lots*
that it trades in, and for *whole* offers and bids, which are all or none. A market is *stale* if it
has no recent snapshot, and then it's left out and named.

## Try it

Build the server with `stet build`, and then run this in bash. It starts the server with three
markets, sends snapshots for two of them, and asks what 250 shares would cost.

```bash
export FEED_KEY=$(openssl rand -hex 16)
coproc server { exec tmp/main --listen 127.0.0.1:9000 --feed 127.0.0.1:9001 \
  --market EAST --market WEST --market NORTH --max-age 5s; }
read -u "${server[0]}"  # It prints "ready".

send() {  # port, datagram
  exec 3<>"/dev/udp/127.0.0.1/$1"
  printf %s "$2" | dd bs=64k iflag=fullblock status=none >&3
  timeout 2 dd bs=64k count=1 status=none <&3; echo
}
publish() {  # market, terms
  body='{"market":"'$1'","symbol":"ACME","as_of":"'$(date -u +%FT%T.%3NZ)'",'$2'}'
  send 9001 "$(printf %s "$body" | openssl dgst -sha256 -hmac "$FEED_KEY" -r | cut -c-64) $body"
}

publish EAST '"fee":1,"lot":1,"offers":[{"price":10,"shares":30},{"price":10.5,"shares":500}]'
publish WEST '"fee":2.5,"lot":100,"offers":[{"price":10.1,"shares":200,"whole":true}]'
send 9000 "$(printf %-1200s '{"type":"preview","id":"1","symbol":"ACME","quantity":250}')"
kill "$server_PID"
```

It prints two receipts, and then this reply, on one line and with the snapshots' times. The screen
says 10.00, but 250 shares cost 10.134 each:

```json
{"status":"ok","id":"1",
 "quote":{"shares":250,"cost":2533.5000,"fees":3.5000,"average_price":10.1340,"unfilled_shares":0,
  "split":[
   {"market":"EAST","as_of":"…","shares":50,"fee":1.0000,"cost":511.0000,
    "fills":[{"offer":0,"price":10.0000,"shares":30},{"offer":1,"price":10.5000,"shares":20}]},
   {"market":"WEST","as_of":"…","shares":200,"fee":2.5000,"cost":2022.5000,
    "fills":[{"offer":0,"price":10.1000,"shares":200}]}]},
 "is_best":true,"stale":["NORTH"]}
```

## Settings

| Setting | |
|-|-|
| `FEED_KEY` | This variable holds the key that the feed signs with, which has at least 16 bytes. |
| `--listen` | Apps send their requests to this address. |
| `--feed` | The feed sends its snapshots to this address. |
| `--market` | Give this once for each of 1 to 16 different markets. |
| `--max-age` | A snapshot is stale once it's older than this, which is 5s by default. |

The server prints `ready` once it's listening, and exits with 2 if a setting is wrong. Nothing is
encrypted, so keep both ports on a private network.

## The protocol

Each message is one datagram of JSON, and an unknown or repeated member makes it invalid. If no
reply comes, send it again, which is always safe. Money is a number with up to four decimal places,
so read it as a decimal and not as a float. A market's name or a symbol is 1 to 24 of
`A-Z 0-9 . - / _`.

### Previews, on `--listen`

| Member | |
|-|-|
| `type` | `"preview"`. A datagram gets no reply if it lacks this or isn't JSON. |
| `id` | A string of 1 to 64 bytes, which the reply repeats. |
| `symbol` | The stock. |
| `side` | `"buy"`, as when it's left out, or `"sell"`. Anything else is invalid, even `null`. |
| `quantity` | The most shares to buy or sell, up to 100,000,000. A sale always has it. |
| `budget` | Only for a purchase, in place of `quantity`: up to 1,000,000,000,000 in cash with fees. |
| `target` | Only for a sale: the cash to raise after fees, in the same range. Leave it out for no target: `null` is invalid. |
| `limit` | The most to pay for any one share, or the least to accept, before all fees, so the average price can be beyond it. Leave it out for no limit: `null` is invalid. |
| `commission` | The brokerage's flat charge for the order, from 0 to 1,000,000. Leave it out for none: `null` is invalid. |

If `type` or `id` is repeated, its last value counts. So a datagram whose last `type` is `"preview"`
gets `invalid` with its last `id`, and one whose last `type` is anything else gets no reply.

**Pad the request with spaces.** So that a forged request can't flood a stranger, a reply is at most
three times its request's size. 1,200 bytes is enough for most orders, and 20,000 for any.

| `status` | |
|-|-|
| `ok` | It has `quote`, `is_best` and `stale`, as above. |
| `too_short` | Send it again, padded to at least `pad_to` bytes. |
| `invalid` | `message` says what's wrong. |
| `busy` | It's a [large order](#large-orders), and its turn didn't come within a second. Try later. |

`is_best` says whether the split is known to be the best one. It's always true for a quantity of up
to 2,000, and often for far more, above all for a sale whose target takes few shares. When it's
false, the split is still legal and exactly priced, and [has these bounds](#when-is_best-is-false).

#### Purchases

- The best split has the most shares that can be had, at the least cost for that many.
- `cost` includes fees. So does `average_price`, which is rounded up, and missing if nothing is
  bought. A budget's quote has `unspent_budget` in place of `unfilled_shares`.
- A fill's `offer` is that offer's position in its market's snapshot, from 0.
- `stale` names each market that has no snapshot of this stock within `--max-age`.

#### Sales

`{"type":"preview","id":"2","symbol":"ACME","side":"sell","quantity":250,"target":1000}` asks how
many of 250 shares it takes to raise 1,000. Without `target`, it asks what they would bring in.

- The proceeds are the shares at their bids' prices, less one fee for each market that's used and
  any commission. A market is used only if it brings in more than its fee.
- Without a target, the best split has the most proceeds, and then the fewest shares. So shares stay
  unsold where selling them would bring in nothing more.
- With a target, it has the fewest shares that raise at least that, and then the most proceeds. If
  no split raises that much, it's the best split without a target.
- The reply is like a purchase's, with `proceeds` in place of `cost`, and a fill's `bid` in place of
  its `offer`. `average_price` is the proceeds for each share, rounded down. With a target,
  `shortfall` takes the place of `unfilled_shares`: it's the target less the proceeds, or 0.
- `stale` also names each market whose snapshot has no `bids` member.

#### Commission

Add the account's `"commission":4.95` to a purchase or a sale, and the quote's totals include it.
The 250 shares of the first example then have `"cost":2538.4500,"fees":8.4500,"commission":4.9500`
and an average of 10.1538.

- It's charged once for the whole order, however many markets are used. An order that trades nothing
  pays none. The quote's `commission` is what's charged, and is there only if the request has one.
- It's one more of the order's fees. `fees` includes it, `cost` is with it, `proceeds` are after it,
  and `average_price` follows from those.
- It belongs to no market, so it isn't in any `fee`, `cost` or `proceeds` in `split`.
- A budget has to cover it, and a target is what's raised after it. So it can change how many shares
  are traded. The limit is before it.
- A sale that would bring in no more than the commission sells nothing, and its quote is empty.

### Snapshots, on `--feed`

A datagram is the HMAC-SHA-256 of the JSON under `FEED_KEY` in hex, a space, and the JSON. One with
a wrong signature gets no reply. A snapshot replaces both sides of its market for the stock.

| Member | |
|-|-|
| `market`, `symbol` | One of the server's markets, and the stock. |
| `as_of` | When the market stood so, in RFC 3339. It's kept to the nanosecond, and repeated in UTC. |
| `fee` | Charged once if the order trades anything on this market. From 0 to 1,000,000. |
| `lot` | Shares are traded with each offer or bid in multiples of this. |
| `offers` | Up to 64, in any order. Each has a `price` of up to 2,000,000, up to 100,000,000 `shares`, and `"whole":true` if it's all or none. |
| `bids` | Up to 64 waiting buyers, in the same form. `[]` says that there are none. Leave it out to say nothing about buyers, and sales will count the market as stale. `null` is invalid. |

The receipt repeats `market`, `symbol` and `as_of`. Its `status` is `stored`, `superseded` (one at
least as new is held), `stale`, `from_the_future` (by over a second), `unknown_market` or `full`
(250,000 fresh snapshots are held). An `invalid` one has just a `message`.

## Large orders

Most orders are worked out at once, in a fraction of a millisecond. A *large order* is one that
would take longer. That depends on the markets as well as the order. Against a single offer, 20,000
shares are a large order, and against 16 markets with many offers each, so are 1,000. Most large
orders take under 20 ms. The hardest that were found, where nearly all offers are whole, took 18 to
30 ms.

A large order may wait up to a second for its turn, and gets `busy` if that hasn't come by then.
Once it has, the order is finished, so its quote can arrive just after the second is up. It's quoted
from the snapshots that are fresh when its turn comes, so none is older than `--max-age` plus the
time to work out that one quote.

There's a turn for each core. If you set `STET_CORES`, don't make it more than the server has, or
orders will wait again after their turn has come.

### When `is_best` is false

Finding the best split is a knapsack problem, so past a fixed amount of work the server settles for
a good one. A better split may then exist, some of what's called unfilled may be available, and a
shortfall may be avoidable. How far off the quote can be depends on the lots and the whole offers or
bids that the fresh markets have between them. Below, "the fees" are all of those markets' fees.

**A purchase** has these bounds, where an *odd lot* is one lot of any size but 1, 10 or 100. If two
rows apply, both hold. With a budget, it may also miss the shares that the fees would buy.

| The markets offer | It misses fewer shares than | For a quantity, it costs at most |
|-|-|-|
| Up to eight whole offers and odd lots in all | 100 | The least for its shares, plus the fees and 100 shares at the highest price on offer |
| Up to eight whole offers | The largest lot | **No bound** |
| More than eight whole offers | **No bound** | **No bound** |

**A sale** is never worse than taking the highest bids first. If they would reach the target, so
does the quote, with no more shares. Otherwise it brings in at least as much as they would, or
reaches the target. It also has these bounds:

| The markets have | With no target, or a shortfall, it misses less money than | If it reaches the target, it sells fewer extra shares than |
|-|-|-|
| Up to eight whole bids | The fees, plus the most valuable lot of any bid | The largest lot, plus the shares that would raise the fees at the lowest bid |
| More than eight whole bids | The fees, plus the most valuable lot or whole bid | The largest lot or whole bid, plus the shares that would raise the fees at the lowest bid |

With high fees, large lots or many large whole bids, that can be a large part of the sale.

## Memory

**A full board, of 250,000 snapshots with offers and bids, takes up to 770 MB.** One that has only
ever had offers takes up to 440 MB. Those hold at the peak, however snapshots change in size or come
and go.

**Large orders add to that.** Allow 40 MB for each core, to work them out. Each one that's waiting
takes up to 25 KB more, plus one and a half times its datagram's size, and it waits for at most a
second. So on four cores:

| Large orders a second | Padded to 1,200 bytes | To 20,000 bytes | To 65,507 bytes |
|-|-|-|-|
| 500 | 175 MB | 190 MB | 225 MB |
| 5,000 | 295 MB | 435 MB | 780 MB |

## What's proved, and what's tested

`stet prove` proves the claims, and `stet test --scripts` runs the tests and the scripts in test/.
Each script in slow/ takes several minutes, and says how to run it.

### Proved

These hold for every quote, whether or not it's the best:
- It's for the request that was sent: its id, stock, side, quantity or budget, target, limit and
  commission. A request whose limit, target or commission is read as `null` gets no quote.
- It trades no more shares than an offer or a bid holds. It buys none above the limit price, and
  sells none below it. It trades whole lots, and all or none of a whole offer or bid.
- It charges the commission exactly once if it trades anything, and not at all if it doesn't. Its
  `fees` are that plus its markets' fees. With no commission in the request, it has no such member.
- A purchase's cost is exactly its shares at their offers' prices, plus one fee for each market that
  it buys on and the commission. The average price is that cost for each share, rounded up.
- A sale's proceeds are exactly its shares at their bids' prices, less one fee for each market that
  it sells on and the commission. Each of those markets brings in more than its fee, and if anything
  is sold, the proceeds are above 0. The average is rounded down.
- It never exceeds the quantity or the budget, and what's filled and what's left add up to that.
  With a target, the shortfall is exactly what the proceeds lack.
- It uses only the held snapshots of that stock that were within `--max-age` when the clock was read
  for it: their offers for a purchase, and their bids for a sale. It names exactly the markets that
  had no such snapshot, or for a sale, had one without `bids`. A large order's search reads the
  clock after its turn has come. That it doesn't wait again after that is only tested.

When `is_best` is true, no legal split is better, by the rules above for purchases and sales. So
such a sale has a shortfall only if no split reaches the target. The proof covers finding the best
number of shares and their cost or proceeds. That the chosen trades come to those totals is
**checked on every call**, and if they didn't, the request would get no reply.

These hold for the feed:
- Only a datagram that's signed with `FEED_KEY` gets a receipt or changes the board. A preview
  changes nothing. A receipt is made from the snapshot and its outcome, and not from the key.
- A valid, signed snapshot is stored just as it was sent, unless its market is unknown, it's too old
  or too far ahead, one at least as new is in use, or the board is full. The receipt says which.
- When a snapshot gets `full`, the board is at its capacity and every snapshot on it is fresh at
  that moment, even if the clock was set back. It never holds more than its capacity. Two steps of
  keeping track of stale snapshots are **checked on every call**, and if one went wrong, the new
  snapshot would get no receipt.
- A stored snapshot is the one that's then in use, even if it has no offers. Every other market and
  stock keeps the one that it had in use, and a late or repeated snapshot never replaces that.

These hold for the replies:
- Once a datagram has been read as a valid preview, the answer is a quote, or `busy` if it's a large
  order. The reply says just that, unless the request had too little padding for it.
- The reply to a preview is at most three times the size of its request, and the server sends
  nothing but its answers to datagrams.

### Where the proofs stop

They're about calls that finish. Arithmetic and indexes are checked at run time, and a failed check
would lose only that one reply. They take on trust the system's clock, and the standard library's
JSON, HMAC, command line and shared state.

### Only tested

Tests check how good a split is:
- When `is_best` is false, nothing is proved about how good the split is, or even that it trades
  anything. Generated purchases and sales keep to the bounds above, and never do worse than taking
  the best prices first.
- `is_best` is true for a quantity of 2,000 on the hardest markets that are known.
- The search agrees with a list of every split, on generated purchases and sales with small and
  large lots, and with and without a commission.

Tests check the steps between the network and the proved code:
- A request is recognized by its `type`, its members have the names and ranges above, and a refusal
  has the right message. A `null` limit, target, commission, side or `bids` is read as different
  from a missing one.
- Each datagram reaches the proved code just as it arrived, and its own reply goes to its sender,
  even when apps and the feed race.
- The board that the feed changes is the one that later previews read, and it agrees with a plain
  list of snapshots. It holds 250,000 of them, and `--max-age` is 5s by default.
- No reply on the previews' port depends on the key. The limits in package.stet also keep the key's
  text from that code.
- The built server answers the largest orders on the largest snapshots with the padding that's given
  above, and carries on through junk and a flood (test/largest.py).

Tests check time and memory:
- Only an order that takes little work is answered without a turn. A large purchase or sale stays
  within a limit on work, on chosen markets of several kinds. That's counted in steps, so the
  machine's speed doesn't matter. The times above were measured by hand.
- Under overload, quotes keep coming, and none cites a snapshot that went stale while its order
  waited (test/waiting.py).
- No one snapshot holds up a full board, however much of it is stale. That's counted in steps, and
  timed on the built server by slow/new_stocks.py.
- The server keeps to the figures for memory (test/memory.py and slow/memory.py), and updates don't
  make a full board's memory grow (test/full_board.py).
