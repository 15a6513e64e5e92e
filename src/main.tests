// These tests run the real main on a simulated network and clock.
import codec
import json
import sha256
import tasks
import time { Timestamp }
import server/scenarios {
  checkpoint, run_command, send_sigterm, start, udp_connect_to, wait, write_bytes,
}

with scenarios

const addresses = "--listen 127.0.0.1:8091 --feed 127.0.0.1:8090"
const preview_port: net.Port = 8091
const feed_port: net.Port = 8090
const feed_key = "sixteen-byte-key"

fn with_server(
  key: Str = feed_key,
  markets: Str = "--market EAST --market WEST",
  options: Str = "",
  scenario: fn(),
) {
  scenarios.run(
    main,
    settings: "FEED_KEY={key} {addresses} {markets} {options}".words().list(),
    scenario,
  )
}

// Sends a datagram, and returns the reply, which is empty if none comes.
fn send(client: Str, port: net.Port, datagram: Str) -> Text {
  udp_connect_to(client, port)
  write_bytes(client, datagram, 2s).bytes().utf8_lossy()
}

fn server_time() -> Moment { Moment.from_ms(checkpoint().at) }

// `terms` is the snapshot's other members.
fn dated_snapshot(market: Str, terms: Str, as_of: Str) -> Text {
  `{"market":"` + market + `","symbol":"ACME","as_of":"` + "{as_of}\",{terms}" + "}"
}

fn snapshot(market: Str, terms: Str, age: Duration = 0s) -> Text {
  dated_snapshot(market, terms, "{server_time() - age}")
}

fn signed(body: Str, key: Str = feed_key) -> Text {
  "{codec.hex(sha256.hmac(key, body).to_send())} {body}"
}

fn publish(snapshot: Str) -> Text { send("feed", feed_port, signed(snapshot)) }

fn status_of(reply: Str) -> Text { json.parse(reply).at("status").text() }

const no_offers = `"fee":0,"lot":1,"offers":[]`

test "each snapshot gets a receipt that says what became of it" {
  with_server(() => {
    first = snapshot("EAST", no_offers)
    receipt = json.parse(publish(first))
    expect receipt.at("status").text() == "stored"
    expect receipt.at("market").text() == "EAST" and receipt.at("symbol").text() == "ACME"
    expect status_of(publish(first)) == "superseded"
    expect status_of(publish(snapshot("EAST", no_offers, age: 6s))) == "stale"
    expect status_of(publish(snapshot("NORTH", no_offers))) == "unknown_market"
  })
}

test "an invalid snapshot is refused, with the place of its fault" {
  (terms, place) = each(
    (`"fee":-1,"lot":1,"offers":[]`, "fee"),
    (`"fee":0,"lot":0,"offers":[]`, "lot"),
    (`"lot":1,"offers":[]`, "fee"),
    (`"fee":0,"lot":1,"offers":[{"price":0,"shares":1}]`, "offers[0].price"),
    (`"fee":0,"lot":1,"offers":[{"price":1.00001,"shares":1}]`, "offers[0].price"),
    (`"fee":0,"lot":1,"offers":[{"price":1,"shares":-5}]`, "offers[0].shares"),
    (`"fee":0,"lot":1,"offers":[{"price":1,"shares":5,"hole":true}]`, "hole"),
    (`"fee":0,"lot":1,"bids":[]`, "offers"),
    (`"fee":0,"lot":1,"offers":[],"bids":null`, "bids"),
    (`"fee":0,"lot":1,"offers":[],"bids":[{"price":0,"shares":1}]`, "bids[0].price"),
    (`"fee":0,"lot":1,"offers":[],"bids":[{"price":1,"shares":0}]`, "bids[0].shares"),
    (`"fee":0,"lot":1,"offers":[],"bids":[{"price":1,"shares":5,"hole":true}]`, "hole"),
  )
  with_server(() => {
    reply = publish(snapshot("EAST", terms))
    expect status_of(reply) == "invalid" and reply.contains(place)
  })
}

test "a snapshot without the feed's signature is ignored" {
  with_server(() => {
    body = snapshot("EAST", no_offers)
    forgeries: List<Text> = [
      body,
      " {body}",
      signed(body, key: "some-other-feeds-key"),
      signed(body).replace(`"fee":0`, `"fee":9`),
      "{signed(body)[..2]} {body}",
    ]
    expect send("stranger", feed_port, forgeries[each(0..5)]) == ""
    expect status_of(publish(body)) == "stored"
  })
}

// `terms` is the request's other members.
fn request(terms: Str) -> Text { `{"type":"preview","id":"r1","symbol":"ACME",` + terms + "}" }

fn ask(terms: Str, client: Str = "app") -> Text {
  send(client, preview_port, request(terms).pad_end(1200))
}

// Returns the message that these terms are refused with.
fn refusal_of(terms: Str) -> Text {
  reply = ask(terms)
  expect reply.starts_with(`{"status":"invalid","id":"r1",`)
  json.parse(reply).at("message").text()
}

// Returns a quote's legs, as in "100 on EAST, 50 on WEST".
fn split_of(reply: Str) -> Text {
  parsed = json.parse(reply)
  legs = parsed.at("quote").at("split").items()
  legs.map(leg => "{leg.at("shares").int()} on {leg.at("market").text()}").join(", ")
}

fn publish_both() {
  east = `"fee":1,"lot":1,"offers":[{"price":10,"shares":30},{"price":10.5,"shares":500}]`
  west = `"fee":2.5,"lot":100,"offers":[{"price":10.1,"shares":200,"whole":true}]`
  expect status_of(publish(snapshot("EAST", east))) == "stored"
  expect status_of(publish(snapshot("WEST", west))) == "stored"
}

test "a quantity is split across markets, and a preview uses nothing up" {
  with_server(() => {
    publish_both()
    reply = ask(`"quantity":250`)
    expect reply.starts_with(
      `{"status":"ok","id":"r1","quote":{"shares":250,"cost":2533.5000,"fees":3.5000,`
        + `"average_price":10.1340,"unfilled_shares":0,"split":[{"market":"EAST",`
    )
    expect reply.contains(`"cost":2022.5000,"fills":[{"offer":0,"price":10.1000,"shares":200}]`)
    expect reply.ends_with(`"is_best":true,"stale":[]}`)
    expect ask(`"quantity":250`) == reply
  })
}

test "a purchase never uses bids, even ones that cross the offers" {
  with_server(() => {
    bids = `"bids":[{"price":9,"shares":30},{"price":11,"shares":30}]`
    terms = `"fee":1,"lot":1,"offers":[{"price":10,"shares":30}],` + bids
    expect status_of(publish(snapshot("EAST", terms))) == "stored"
    expect ask(`"quantity":50`).contains(`"shares":30,"cost":301.0000,`)
  })
}

test "a budget and a limit price are kept" {
  with_server(() => {
    publish_both()
    expect ask(`"budget":100`).contains(`"shares":9,"cost":91.0000,`)
    expect ask(`"budget":100`).contains(`"unspent_budget":9.0000,`)
    expect ask(`"quantity":250,"limit":10.1`).contains(`"unfilled_shares":20,`)
    expect ask(`"budget":1000,"limit":10`).contains(`"shares":30,"cost":301.0000,`)
    expect ask(`"budget":1000,"limit":9.9999`).contains(`"shares":0,"cost":0.0000,`)
  })
}

test "of two equal splits, the one on the market that was named first is chosen" {
  (first, second) = each(("EAST", "WEST"), ("WEST", "EAST"))
  (side, total) = each(("buy", "cost"), ("sell", "proceeds"))
  with_server(markets: "--market {first} --market {second}", () => {
    hundred = `[{"price":10,"shares":100}]`
    for market in ["EAST", "WEST"] {
      _ = publish(snapshot(market, `"fee":0,"lot":1,"offers":` + hundred + `,"bids":` + hundred))
    }

    expect split_of(ask("\"side\":\"{side}\",\"quantity\":50")) == "50 on {first}"
    reply = ask("\"side\":\"{side}\",\"quantity\":150")
    expect split_of(reply) == "100 on {first}, 50 on {second}"
    expect reply.contains("\"shares\":150,\"{total}\":1500.0000,")
  })
}

test "a purchase may pass over a cheaper offer on the same market" {
  with_server(() => {
    offers = `[{"price":10,"shares":30},{"price":11,"shares":100,"whole":true}]`
    _ = publish(snapshot("EAST", `"fee":0,"lot":1,"offers":` + offers))
    reply = ask(`"quantity":100`)
    expect reply.contains(`"shares":100,"cost":1100.0000,`) and reply.contains(`"is_best":true`)
    expect reply.contains(`"fills":[{"offer":1,"price":11.0000,"shares":100}]`)
  })
}

test "money may be written in quotes, but a quantity may not" {
  with_server(() => {
    _ = publish(snapshot("EAST", `"fee":1,"lot":1,"offers":[{"price":10,"shares":100}]`))
    reply = ask(`"budget":"100","limit":"10","commission":"4.95"`)
    expect reply == ask(`"budget":100,"limit":10,"commission":4.95`)
    expect reply.contains(
      `"shares":9,"cost":95.9500,"fees":5.9500,"commission":4.9500,`
        + `"average_price":10.6612,"unspent_budget":4.0500,`
    )
    expect refusal_of(`"quantity":"10"`).contains("quantity")
  })
}

test "a very large order is answered, and says that its split may not be the best" {
  with_server(() => {
    _ = publish(snapshot("EAST", `"fee":1,"lot":1,"offers":[{"price":2,"shares":9000000}]`))
    reply = ask(`"quantity":5000000`)
    expect reply.contains(`"shares":5000000,"cost":10000001.0000,`)
    expect reply.contains(`"is_best":false`)
  })
}

test "a market that falls silent is left out and named, until it speaks again" {
  with_server(() => {
    expect ask(`"quantity":250`).ends_with(`"stale":["EAST","WEST"]}`)
    publish_both()
    wait(5s)
    _ = publish(snapshot("EAST", `"fee":0,"lot":1,"offers":[{"price":11,"shares":40}]`))
    reply = ask(`"quantity":250`)
    expect reply.contains(`"shares":40,"cost":440.0000,`) and reply.ends_with(`"stale":["WEST"]}`)
    publish_both()
    expect ask(`"quantity":250`).ends_with(`"stale":[]}`)
  })
}

test "a market is used until --max-age has passed, and no longer" {
  (options, max_age) = each(("--max-age 800ms", 800ms), ("", 5s), ("--max-age 1m", 1m))
  with_server(options: options, () => {
    terms = `"fee":0,"lot":1,"offers":[{"price":11,"shares":40}]`
    expect status_of(publish(snapshot("EAST", terms, age: max_age + 1ms))) == "stale"

    expiry = server_time() + max_age
    expect status_of(publish(snapshot("EAST", terms))) == "stored"
    wait(expiry - server_time() - 50ms)
    expect ask(`"quantity":1`).ends_with(`"stale":["WEST"]}`)
    wait(expiry - server_time() + 1ms)
    reply = ask(`"quantity":1`)
    expect reply.contains(`"split":[]`) and reply.ends_with(`"stale":["EAST","WEST"]}`)
  })
}

test "a snapshot with no offers withdraws its own market's, and an invalid one withdraws none" {
  with_server(() => {
    publish_both()
    expect status_of(publish(snapshot("EAST", no_offers))) == "stored"
    expect status_of(publish(snapshot("WEST", `"fee":0,"lot":0,"offers":[]`))) == "invalid"
    reply = ask(`"quantity":250`)
    expect reply.contains(`"shares":200,"cost":2022.5000,`) and reply.ends_with(`"stale":[]}`)
  })
}

test "a snapshot that's newer by less than a microsecond withdraws an offer" {
  with_server(() => {
    second = time.format(server_time())[..19]
    one_offer = `"fee":0,"lot":1,"offers":[{"price":1,"shares":5}]`
    expect status_of(publish(dated_snapshot("EAST", one_offer, "{second}.000000100Z"))) == "stored"
    expect status_of(publish(dated_snapshot("EAST", no_offers, "{second}.000000900Z"))) == "stored"
    expect ask(`"quantity":5`).contains(`"split":[]`)
  })
}

test "a time with an offset is repeated in UTC, and no refused snapshot replaces it" {
  with_server(() => {
    at_ten = `"fee":0,"lot":1,"offers":[{"price":10,"shares":5}]`
    at_nine = `"fee":0,"lot":1,"offers":[{"price":9,"shares":5}]`
    now = server_time()
    in_utc = "{time.format(now)[..19]}Z"
    with_offset = "{time.format(now + 2h)[..19]}+02:00"
    receipt = json.parse(publish(dated_snapshot("EAST", at_ten, with_offset)))
    expect receipt.at("status").text() == "stored" and receipt.at("as_of").text() == in_utc

    expect status_of(publish(dated_snapshot("EAST", at_nine, in_utc))) == "superseded"
    reply = ask(`"quantity":5`)
    expect reply.contains(`"shares":5,"cost":50.0000,`) and reply.contains("\"as_of\":\"{in_utc}\"")

    expect status_of(publish(snapshot("EAST", at_nine, age: -1m))) == "from_the_future"
    rejection = publish(snapshot("EAST", `"fee":0,` + at_nine))
    expect status_of(rejection) == "invalid" and rejection.contains("fee")
    expect ask(`"quantity":5`) == reply
  })
}

type Nanos = Int where 0 <= it < 500_000_000
type DecimalPlace = Int where 0 <= it <= 8

test "the later of two snapshots is used, in either order, and its time is repeated exactly" (
  nanos: Nanos,
  differing_place: DecimalPlace,
  is_reordered: Bool,
) {
  with_server(() => {
    second = time.format(server_time())[..19]
    earlier = "{second}.{nanos.zero_pad(9)}Z"
    later = "{second}.{(nanos + 10.pow(differing_place)).zero_pad(9)}Z"
    sent: List<(Text, Int)> = [(earlier, 1), (later, 2)]
    for (as_of, price) in if is_reordered { sent.reversed() } else { sent } {
      terms = "\"fee\":0,\"lot\":1,\"offers\":[\{\"price\":{price},\"shares\":1\}]"
      receipt = json.parse(publish(dated_snapshot("EAST", terms, as_of)))
      expect Timestamp.parse(receipt.at("as_of").text()) == Timestamp.parse(as_of)
    }

    reply = json.parse(ask(`"quantity":1`))
    leg = reply.at("quote").at("split").item(0)
    expect leg.at("cost").float() == 2
    expect Timestamp.parse(leg.at("as_of").text()) == Timestamp.parse(later)
  })
}

test "an invalid request is refused with its id and the reason" {
  (terms, reason) = each(
    (`"limit":10`, "either a quantity or a budget"),
    (`"quantity":1,"budget":5`, "either a quantity or a budget"),
    (`"quantity":0`, "quantity"),
    (`"quantity":1.5`, "quantity"),
    (`"quantity":100000001`, "quantity"),
    (`"budget":-1`, "budget"),
    (`"budget":0.00001`, "budget"),
    (`"quantity":1,"limit":0`, "limit"),
    (`"quantity":1,"limt":10`, "limt"),
  )
  with_server(() => {
    reply = ask(terms)
    expect reply.starts_with(`{"status":"invalid","id":"r1",`) and reply.contains(reason)
  })
}

test "a misspelled member is named, and the right one is suggested" {
  with_server(() => {
    message = refusal_of(`"quantity":5,"comission":4.95`)
    expect message.contains("comission") and message.contains("commission")
  })
}

test "a request with several faults is told of just one" {
  (terms, message) = each(
    (
      `"side":"sell","budget":5,"target":null,"commission":null,"limit":null`,
      "limit can't be null: leave it out for no limit",
    ),
    (
      `"side":"sell","budget":5,"target":null,"commission":null`,
      "commission can't be null: leave it out for no commission",
    ),
    (`"side":"sell","budget":5,"target":null`, "a sale has a quantity, and no budget"),
    (`"side":"sell","target":null`, "target can't be null: leave it out for no target"),
    (`"side":"sell"`, "a sale needs a quantity"),
    (`"target":5,"commission":null`, "commission can't be null: leave it out for no commission"),
    (`"target":null`, "only a sale can have a target"),
    (`"quantity":5,"budget":5,"target":5`, "only a sale can have a target"),
  )
  with_server(() => { expect refusal_of(terms) == message })
}

test "an id has 1 to 64 bytes, and any other isn't repeated" {
  (id, is_valid) = each(
    ("a".repeat(64), true),
    ("é".repeat(32), true),
    ("a".repeat(65), false),
    ("é".repeat(33), false),
    ("", false),
  )
  with_server(() => {
    reply = send("app", preview_port, request(`"quantity":5`).replace("r1", id).pad_end(1200))
    if is_valid {
      expect reply.starts_with("\{\"status\":\"ok\",\"id\":\"{id}\",")
    } else {
      expect status_of(reply) == "invalid" and not reply.contains(`"id":`)
    }
  })
}

fn ask_about(symbol: Str) -> Text {
  send("app", preview_port, request(`"quantity":5`).replace("ACME", symbol).pad_end(1200))
}

test "a symbol has up to 24 characters, and one that no market has sent gets an empty quote" {
  with_server(() => {
    publish_both()
    for reply in [ask_about("A".repeat(24)), ask_about("BRK.B-1/_")] {
      expect reply.contains(`"split":[]`) and reply.ends_with(`"stale":["EAST","WEST"]}`)
    }

    expect ask_about("A".repeat(25)).starts_with(`{"status":"invalid","id":"r1",`)
  })
}

test "a request that repeats a member is refused with its id, and the member is named" {
  (terms, member) = each(
    (`"quantity":5,"limit":9,"limit":11`, "limit"),
    (`"quantity":5,"quantity":5`, "quantity"),
    (`"quantity":null,"quantity":5`, "quantity"),
    (`"quantity":5,"limit":9,"\u006cimit":11`, `\x5cu006cimit`),  // as it was spelled
    (`"quantity":5,"limit":{"most":9,"most":11}`, "limit"),
    (`"budget":5,"budget":6`, "budget"),
    (`"side":"sell","quantity":5,"side":"buy"`, "side"),
    (`"side":"sell","quantity":5,"target":1,"target":2`, "target"),
    (`"quantity":5,"commission":1,"commission":2`, "commission"),
    (`"quantity":5,"symbol":"BOLT"`, "symbol"),
    (`"quantity":5,"type":"preview"`, "type"),
    (`"quantity":5,"id":"r1"`, "id"),
    (`"quantity":5,"note":1,"note":1`, "note"),
  )
  with_server(() => {
    reply = ask(terms)
    expect reply.starts_with(`{"status":"invalid","id":"r1",`)
    expect json.parse(reply).at("message").text().contains("\"{member}\"")
  })
}

test "the last of a repeated type or id counts" {
  with_server(() => {
    expect ask(`"quantity":5,"id":"r2"`).starts_with(`{"status":"invalid","id":"r2",`)
    expect ask(`"quantity":5,"type":"receipt"`) == ""
    late = `{"type":"receipt","id":"r1","symbol":"ACME","quantity":5,"type":"preview"}`
    expect send("app", preview_port, late.pad_end(1200))
      .starts_with(`{"status":"invalid","id":"r1",`)
  })
}

test "a request is refused however deeply it's nested" {
  with_server(() => {
    nested = "[".repeat(200) + "]".repeat(200)
    expect ask("\"quantity\":{nested}").starts_with(`{"status":"invalid","id":"r1",`)
  })
}

// The market of the next few tests, which has shares on both sides of a limit of 11.
fn publish_two_prices() {
  terms = `"fee":1,"lot":1,"offers":[{"price":10,"shares":30},{"price":12,"shares":500}]`
  expect status_of(publish(snapshot("EAST", terms))) == "stored"
}

test "a null limit is refused, whatever is on offer" {
  goal = each(`"quantity":50`, `"budget":500`)
  is_on_offer = each(true, false)
  with_server(() => {
    if is_on_offer { publish_two_prices() }
    reply = json.parse(ask("{goal},\"limit\":null"))
    expect reply.at("status").text() == "invalid" and reply.at("id").text() == "r1"
    message = reply.at("message").text()
    expect message.contains("limit") and message.contains("leave it out for no limit")
  })
}

test "a limit may be left out, and a null quantity or budget counts as missing" {
  (terms, totals, left) = each(
    (`"quantity":50`, `"shares":50,"cost":541.0000,`, `"unfilled_shares":0,`),
    (`"quantity":50,"budget":null`, `"shares":50,"cost":541.0000,`, `"unfilled_shares":0,`),
    (`"quantity":50,"limit":11`, `"shares":30,"cost":301.0000,`, `"unfilled_shares":20,`),
    (
      `"quantity":null,"budget":500,"limit":11`,
      `"shares":30,"cost":301.0000,`,
      `"unspent_budget":199.0000,`,
    ),
  )
  with_server(() => {
    publish_two_prices()
    reply = ask(terms)
    expect reply.contains(totals) and reply.contains(left)
  })
}

// Prices in cents on both sides of the offers, and anything else that an app could write.
type Cents = Int where 900 <= it <= 1300
type SentLimit = price(Cents) | other(json.Sample)

test "a request with a limit member gets a quote that keeps to that price, or no quote" (
  sent: SentLimit,
  is_budget: Bool,
) {
  limit = match sent {
    :price(cents) => "{cents / 100}.{(cents % 100).zero_pad(2)}"
    :other(sample) => sample.tree().root().json()
  }

  goal = if is_budget { `"budget":500` } else { `"quantity":50` }
  with_server(() => {
    publish_two_prices()
    reply = ask("{goal},\"limit\":{limit}")
    if sent is :price(_) { expect status_of(reply) == "ok" }
    if status_of(reply) != "ok" { return }

    most = limit.trim_chars("\"").to_float()
    expect most is not none
    quoted = json.parse(reply)
    for leg in quoted.at("quote").at("split").items() {
      for fill in leg.at("fills").items() {
        expect most is some(price) and fill.at("price").float() <= price
      }
    }
  })
}

const east_offers = `"fee":1,"lot":1,"offers":[{"price":10.2,"shares":30}]`

// Runs a server with three markets, of which NORTH says nothing about buyers.
fn with_bids(scenario: fn()) {
  east_bids = `,"bids":[{"price":10,"shares":30},{"price":9.5,"shares":500}]`
  west = `"fee":2.5,"lot":100,"offers":[],"bids":[{"price":9.9,"shares":200,"whole":true}]`
  north = `"fee":0,"lot":1,"offers":[{"price":10.3,"shares":100}]`
  with_server(options: "--market NORTH", () => {
    expect status_of(publish(snapshot("EAST", east_offers + east_bids))) == "stored"
    expect status_of(publish(snapshot("WEST", west))) == "stored"
    expect status_of(publish(snapshot("NORTH", north))) == "stored"
    scenario()
  })
}

// Returns the reply with each leg's time left blank.
fn without_times(reply: Str) -> Text {
  var blanked: Text = reply
  for leg in json.parse(reply).at("quote").at("split").items() {
    blanked = blanked.replace(leg.at("as_of").text(), "")
  }

  blanked
}

fn sell(terms: Str, client: Str = "app") -> Text {
  without_times(ask(`"side":"sell",` + terms, client))
}

const sale_split = `"split":[`
  + `{"market":"EAST","as_of":"","shares":50,"fee":1.0000,"proceeds":489.0000,`
  + `"fills":[{"bid":0,"price":10.0000,"shares":30},{"bid":1,"price":9.5000,"shares":20}]},`
  + `{"market":"WEST","as_of":"","shares":200,"fee":2.5000,"proceeds":1977.5000,`
  + `"fills":[{"bid":0,"price":9.9000,"shares":200}]}]`

test "a sale is split across the markets that have bids, and a purchase still uses them all" {
  with_bids(() => {
    expect sell(`"quantity":250`)
      == `{"status":"ok","id":"r1","quote":{"shares":250,"proceeds":2466.5000,"fees":3.5000,`
        + `"average_price":9.8660,"unfilled_shares":0,`
        + sale_split
        + `},"is_best":true,"stale":["NORTH"]}`
    expect sell(`"quantity":250,"budget":null`) == sell(`"quantity":250`)

    purchase = ask(`"quantity":50`)
    expect purchase.contains(`"shares":50,"cost":513.0000,`) and purchase.ends_with(`"stale":[]}`)
    expect ask(`"side":"buy","quantity":50`) == purchase
  })
}

test "a sale keeps to its limit" {
  with_bids(() => {
    expect sell(`"quantity":250,"limit":9.9`).contains(
      `"shares":230,"proceeds":2276.5000,"fees":3.5000,"average_price":9.8978,"unfilled_shares":20,`
    )
    expect sell(`"quantity":250,"limit":10.01`).contains(
      `{"shares":0,"proceeds":0.0000,"fees":0.0000,"unfilled_shares":250,"split":[]},"is_best":true`
    )
  })
}

test "a target is raised with the fewest shares, or else the sale says what it falls short by" {
  (terms, totals, shortfall, markets) = each(
    (`"quantity":250,"target":1000`, `104,"proceeds":1002.0000`, "0.0000", "EAST"),
    (`"quantity":250,"target":1002`, `104,"proceeds":1002.0000`, "0.0000", "EAST"),
    (`"quantity":250,"target":1002.0001`, `105,"proceeds":1011.5000`, "0.0000", "EAST"),
    (`"quantity":250,"target":1950`, `200,"proceeds":1977.5000`, "0.0000", "WEST"),
    (`"quantity":250,"target":3000`, `250,"proceeds":2466.5000`, "533.5000", "EAST WEST"),
    (`"quantity":199,"target":1950`, `199,"proceeds":1904.5000`, "45.5000", "EAST"),
  )
  with_bids(() => {
    reply = sell(terms)
    expect reply.contains(`"quote":{"shares":` + totals) and reply.contains(`"is_best":true`)
    expect reply.contains("\"shortfall\":{shortfall},") and not reply.contains("unfilled_shares")
    expect markets != "EAST WEST" or reply.contains(sale_split)
    parsed = json.parse(reply)
    used = parsed.at("quote").at("split").items().map(leg => leg.at("market").text())
    expect used.join(" ") == markets
  })
}

test "a request whose members don't suit its side is refused, and the member is named" {
  (terms, member) = each(
    (`"side":"short","quantity":5`, "side"),
    (`"side":null,"quantity":5`, "side"),
    (`"side":"SELL","quantity":5`, "side"),
    (`"side":1,"quantity":5`, "side"),
    (`"side":{"sell":null},"quantity":5`, "side"),
    (`"side":{"sell":[]},"quantity":5`, "side"),
    (`"side":"sell","target":100`, "quantity"),
    (`"side":"sell","quantity":null`, "quantity"),
    (`"side":"sell","quantity":5,"budget":100`, "budget"),
    (`"side":"sell","budget":100`, "budget"),
    (`"side":"sell","quantity":5,"target":null`, "target"),
    (`"side":"sell","quantity":5,"target":0`, "target"),
    (`"side":"sell","quantity":5,"target":1000000000000.0001`, "target"),
    (`"quantity":5,"target":100`, "target"),
    (`"side":"buy","budget":5,"target":null`, "target"),
    (`"side":"sell","quantity":5,"limit":null`, "limit"),
  )
  with_bids(() => {
    reply = ask(terms)
    expect reply.starts_with(`{"status":"invalid","id":"r1",`) and reply.contains(member)
  })
}

test "a snapshot without bids is stale for a sale alone, and invalid bids change nothing" {
  with_bids(() => {
    before = sell(`"quantity":250`)
    too_many = List.filled(65, `{"price":1,"shares":1}`).join(",")
    for bids in [`,"bids":null`, ",\"bids\":[{too_many}]"] {
      expect status_of(publish(snapshot("EAST", east_offers + bids))) == "invalid"
      expect sell(`"quantity":250`) == before
    }

    expect status_of(publish(snapshot("EAST", east_offers))) == "stored"
    reply = sell(`"quantity":250`)
    expect reply.contains(`"quote":{"shares":200,"proceeds":1977.5000,`)
    expect reply.ends_with(`"is_best":true,"stale":["EAST","NORTH"]}`)
    expect ask(`"quantity":50`).contains(`"shares":50,"cost":513.0000,`)

    expect status_of(publish(snapshot("EAST", east_offers + `,"bids":[]`))) == "stored"
    expect sell(`"quantity":250`) == reply.replace(`"EAST","NORTH"`, `"NORTH"`)
  })
}

test "a sale leaves out a market that has fallen silent" {
  with_bids(() => {
    wait(5s)
    reply = sell(`"quantity":250`)
    expect reply.contains(`"split":[]`) and reply.ends_with(`"stale":["EAST","WEST","NORTH"]}`)
  })
}

test "a sale's average is rounded down, and the largest sale is exact" {
  with_server(() => {
    _ = publish(snapshot("EAST", no_offers + `,"bids":[{"price":1,"shares":500}]`))
    west = `"fee":9.95,"lot":1,"offers":[],"bids":[{"price":0.995,"shares":500}]`
    _ = publish(snapshot("WEST", west))
    expect sell(`"quantity":511`)
      .contains(`"shares":511,"proceeds":500.9950,"fees":9.9500,"average_price":0.9804,`)

    top = `"fee":1000000,"lot":1,"offers":[],"bids":[{"price":2000000,"shares":100000000}]`
    _ = publish(snapshot("EAST", top))
    _ = publish(snapshot("WEST", no_offers))
    reply = sell(`"quantity":100000000`)
    expect reply.contains(`"proceeds":199999999000000.0000,`)
    expect reply.contains(`"average_price":1999999.9900,`)
  })
}

test "a purchase pays one commission, however many markets it uses" {
  with_bids(() => {
    expect without_times(ask(`"quantity":50,"commission":4.95`))
      == `{"status":"ok","id":"r1","quote":{"shares":50,"cost":517.9500,"fees":5.9500,`
        + `"commission":4.9500,"average_price":10.3590,"unfilled_shares":0,"split":[`
        + `{"market":"EAST","as_of":"","shares":30,"fee":1.0000,"cost":307.0000,`
        + `"fills":[{"offer":0,"price":10.2000,"shares":30}]},`
        + `{"market":"NORTH","as_of":"","shares":20,"fee":0.0000,"cost":206.0000,`
        + `"fills":[{"offer":0,"price":10.3000,"shares":20}]}]},"is_best":true,"stale":[]}`
  })
}

test "a sale's proceeds are after its commission, and its markets' are before it" {
  with_bids(() => {
    expect sell(`"quantity":250,"commission":4.95`)
      == `{"status":"ok","id":"r1","quote":{"shares":250,"proceeds":2461.5500,"fees":8.4500,`
        + `"commission":4.9500,"average_price":9.8462,"unfilled_shares":0,`
        + sale_split
        + `},"is_best":true,"stale":["NORTH"]}`
  })
}

test "a limit is before the commission, and a budget and a target are after it" {
  (terms, totals, rest) = each(
    (
      `"side":"sell","quantity":250,"limit":9.9`,
      `"shares":230,"proceeds":2271.5500,"fees":8.4500,`,
      `"average_price":9.8763,"unfilled_shares":20,"split":[{"market":"EAST",`,
    ),
    (
      `"quantity":50,"limit":10.2`,
      `"shares":30,"cost":311.9500,"fees":5.9500,`,
      `"average_price":10.3984,"unfilled_shares":20,"split":[{"market":"EAST",`,
    ),
    (
      `"budget":513`,
      `"shares":49,"cost":507.6500,"fees":5.9500,`,
      `"average_price":10.3603,"unspent_budget":5.3500,`,
    ),
    (
      `"side":"sell","quantity":250,"target":1000`,
      `"shares":105,"proceeds":1006.5500,"fees":5.9500,`,
      `"average_price":9.5861,"shortfall":0.0000,`,
    ),
  )
  with_bids(() => {
    reply = ask(terms + `,"commission":4.95`)
    expect reply.contains(`"quote":{` + totals + `"commission":4.9500,` + rest)
    expect reply.contains(`"is_best":true`)
  })
}

test "an order that trades nothing pays no commission" {
  (terms, total, left) = each(
    (`"quantity":50,"limit":10,"commission":4.95`, "cost", `"unfilled_shares":50`),
    (`"budget":15.2499,"commission":4.95`, "cost", `"unspent_budget":15.2499`),
    (`"budget":1,"commission":4.95`, "cost", `"unspent_budget":1.0000`),
    (`"side":"sell","quantity":1,"commission":9`, "proceeds", `"unfilled_shares":1`),
    (`"side":"sell","quantity":1,"target":5,"commission":20`, "proceeds", `"shortfall":5.0000`),
  )
  with_bids(() => {
    expect ask(terms).contains(
      "\"quote\":\{\"shares\":0,\"{total}\":0.0000,"
        + `"fees":0.0000,"commission":0.0000,`
        + left
        + `,"split":[]},"is_best":true,`
    )
  })
}

test "a quote has a commission only if its request does, from 0 to 1,000,000" {
  with_bids(() => {
    plain = ask(`"quantity":50`)
    expect plain.contains(`"cost":513.0000,"fees":1.0000,`) and not plain.contains("commission")
    expect ask(`"quantity":50,"commission":0`)
      == plain.replace(`"fees":1.0000,`, `"fees":1.0000,"commission":0.0000,`)

    top = ask(`"quantity":50,"commission":1000000`)
    expect top.contains(
      `"cost":1000513.0000,"fees":1000001.0000,"commission":1000000.0000,`
        + `"average_price":20010.2600,`
    )
    expect plain.contains(`"is_best":true`) and top.contains(`"is_best":true`)
  })
}

test "any other commission is refused, and the member is named" {
  side = each("buy", "sell")
  commission = each("null", "-1", "0.00001", "1000000.0001", "1e30", "true", `"free"`, "[]")
  with_bids(() => {
    reply = ask("\"side\":\"{side}\",\"quantity\":5,\"commission\":{commission}")
    expect reply.starts_with(`{"status":"invalid","id":"r1",`) and reply.contains("commission")
  })
}

test "when a snapshot races buyers and sellers, each sees one snapshot's fee and its own side" {
  with_bids(() => {
    terms = `"fee":3,"lot":1,"offers":[{"price":7,"shares":9}],"bids":[{"price":20,"shares":9}]`
    newer = signed(snapshot("EAST", terms))
    replies = simulate(only: [], () => tasks.map_index(5, i => match i {
      0 => send("feed", feed_port, newer)
      1 | 2 => sell(`"quantity":1`, "app-{i}")
      else => ask(`"quantity":1,"limit":10.2`, "app-{i}")
    }))

    for reply in replies[1..3] {
      expect ["9.0", "17.0"].any(cash => reply.contains("\"proceeds\":{cash}000,\"fees\""))
    }

    for reply in replies[3..] {
      expect ["11.2", "10.0"].any(cash => reply.contains("\"cost\":{cash}000,\"fees\""))
    }
  })
}

test "a short request is told how much padding its reply needs" {
  with_server(() => {
    publish_both()
    short = request(`"quantity":250`)
    refusal = send("app", preview_port, short)
    expect refusal.starts_with(`{"status":"too_short","id":"r1",`)
    pad_to = json.parse(refusal).at("pad_to").int()
    expect send("app", preview_port, short.pad_end(pad_to - 1)) == refusal
    expect send("app", preview_port, short.pad_end(pad_to)) == ask(`"quantity":250`)
  })
}

test "a request with no id is refused, however short it is" {
  with_server(() => {
    no_id = `{"type":"preview","symbol":"ACME","quantity":1}`
    expect send("app", preview_port, no_id.pad_end(100))
      .starts_with(`{"status":"invalid","message"`)
    expect status_of(send("app", preview_port, `{"type":"preview"}`)) == "invalid"
  })
}

test "a datagram that isn't a request gets no reply, and nor does a reply" {
  with_server(() => {
    strays: List<Text> = [
      "hello",
      "[]",
      `{"id":"1","id":"1"}`,
      `{"type":"preview","id":"1","id":"1"`,
      ask(`"quantity":1`),
      ask(`"quantity":0`),
      signed(snapshot("EAST", no_offers)),
    ]
    for stray in strays { expect send("app", preview_port, stray) == "" }
  })
}

// Returns what both ports say to all kinds of datagram, if the feed has this key.
fn replies_under(key: Str) -> List<Text> {
  var replies = List<Text>()
  with_server(key, () => {
    good = snapshot("EAST", `"fee":1,"lot":1,"offers":[{"price":10,"shares":30}]`)
    for body in [good, good, snapshot("NORTH", no_offers), snapshot("EAST", `"fee":-1`)] {
      replies.push(send("feed", feed_port, signed(body, key)))
      replies.push(send("stranger", feed_port, signed(body, "a-strangers-guess")))
    }

    for terms in [`"quantity":5`, `"budget":50`, `"quantity":0`, `"limit":1`] {
      replies.push(ask(terms))
      replies.push(send("app", preview_port, request(terms)))
    }
  })

  replies
}

test "no reply depends on the feed's key" {
  replies = replies_under(feed_key)
  expect status_of(replies[0]) == "stored"
  expect replies_under("another-and-much-longer-key") == replies
}

test "when snapshots and previews race, each preview sees one snapshot, and the newest wins" {
  with_server(() => {
    snapshots = List.filled_by(
      3,
      age => signed(
        snapshot(
          "EAST",
          "\"fee\":{age},\"lot\":1,\"offers\":[\{\"price\":{10 + age},\"shares\":1\}]",
          Duration.from_seconds(age),
        )
      ),
    )
    replies = simulate(only: [], () => tasks.map_index(6, i => {
      if i < 3 { send("feed-{i}", feed_port, snapshots[i]) } else { ask(`"quantity":1`, "app-{i}") }
    }))

    for reply in replies[3..] {
      expect [0, 10, 12, 14].any(cost => reply.contains("\"cost\":{cost}.0000,\"fees\""))
    }

    expect ask(`"quantity":1`).contains(`"cost":10.0000,"fees"`)
  })
}

test "apps that ask at the same time each get the quote for their own order" {
  with_server(() => {
    _ = publish(snapshot("EAST", `"fee":1,"lot":1,"offers":[{"price":2,"shares":9000000}]`))

    // The first is answered at once, and the others on another thread.
    quantities = [7, 20_000, 30_000]
    replies = simulate(only: [], () => tasks.map_index(3, i => {
      datagram = request("\"quantity\":{quantities[i]}").replace("r1", "order-{i}")
      send("app-{i}", preview_port, datagram.pad_end(1200))
    }))

    for i, reply in replies {
      expect json.parse(reply).at("id").text() == "order-{i}"
      expect reply.contains("\"shares\":{quantities[i]},\"cost\":{2 * quantities[i] + 1}.0000,")
    }
  })
}

test "apps that ask at the same time each pay their own commission" {
  with_server(() => {
    _ = publish(snapshot("EAST", `"fee":1,"lot":1,"offers":[{"price":2,"shares":9000000}]`))
    commissions = [`,"commission":5`, "", `,"commission":7`]
    replies = simulate(only: [], () => tasks.map_index(3, i => {
      ask(`"quantity":20000` + commissions[i], "app-{i}")
    }))

    for i, cost in [40_006, 40_001, 40_008] {
      expect replies[i].contains("\"cost\":{cost}.0000,\"fees\"")
    }
  })
}

fn many_markets(count: Size) -> Text { List.filled_by(count, n => "--market M{n}").join(" ") }

test "the server starts with 16 markets and a key of 16 bytes" {
  scenarios.run(main, autostart: false, settings: ["FEED_KEY=sixteen-byte-key"], () => {
    since = checkpoint()
    start("{addresses} {many_markets(16)}".words().map(word => Text(word)))
    expect since.output() == "ready\n"
  })
}

test "the server doesn't start with a weak key or a bad option" {
  (key, options, complaint) = each(
    ("", "--market EAST", "FEED_KEY isn't set"),
    ("short", "--market EAST", "at least 16 bytes"),
    ("fifteen-bytes!!", "--market EAST", "at least 16 bytes"),
    ("sixteen-byte-key", "", "different markets"),
    ("sixteen-byte-key", many_markets(17), "must name 1 to 16 different markets"),
    ("sixteen-byte-key", "--market EAST --market EAST", "different markets"),
    ("sixteen-byte-key", "--market east", "capital letters"),
    ("sixteen-byte-key", "--market EAST --max-age 0s", "more than 0s"),
  )
  scenarios.run(main, autostart: false, settings: ["FEED_KEY={key}"], () => {
    result = run_command("{addresses} {options}")
    expect result.exit_code == 2 and result.stderr.contains(complaint)
  })
}

test "the server stops at once when it's told to" {
  with_server(() => {
    since = checkpoint()
    send_sigterm()
    expect since.exit_codes() == [0] and checkpoint().at - since.at < 1000
  })
}
