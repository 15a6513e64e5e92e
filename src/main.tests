// These tests run the real main on a simulated network and clock.
import codec
import json
import sha256
import server/scenarios { checkpoint, run_command, send_sigterm, udp_connect_to, write_bytes }

with scenarios

const addresses = "--feed 127.0.0.1:8090"
const feed_port: net.Port = 8090
const feed_key = "sixteen-byte-key"

fn with_server(scenario: fn()) {
  scenarios.run(
    main,
    settings: "FEED_KEY={feed_key} {addresses} --market EAST --market WEST".words().list(),
    scenario,
  )
}

// Sends a datagram, and returns the reply, which is empty if none comes.
fn send(client: Str, port: net.Port, datagram: Str) -> Text {
  udp_connect_to(client, port)
  write_bytes(client, datagram, 2s).bytes().utf8_lossy()
}

fn server_time() -> Moment { Moment.from_ms(checkpoint().at) }

// `terms` is the snapshot's other members.
fn snapshot(market: Str, terms: Str, age: Duration = 0s) -> Text {
  `{"market":"` + market + `","symbol":"ACME","as_of":"` + "{server_time() - age}\",{terms}" + "}"
}

fn signed(body: Str, key: Str = feed_key) -> Text {
  "{codec.hex(sha256.hmac(key, body).to_send())} {body}"
}

fn publish(snapshot: Str) -> Text { send("feed", feed_port, signed(snapshot)) }

fn status_of(reply: Str) -> Text { json.parse(reply).at("status").text() }

const no_offers = `"fee":0,"lot":1,"offers":[]`

test "each snapshot gets a receipt that says what became of it" {
  with_server(() => {
    first = snapshot("EAST", no_offers)
    receipt = json.parse(publish(first))
    expect receipt.at("status").text() == "stored"
    expect receipt.at("market").text() == "EAST" and receipt.at("symbol").text() == "ACME"
    expect status_of(publish(first)) == "superseded"
    expect status_of(publish(snapshot("EAST", no_offers, age: 6s))) == "stale"
    expect status_of(publish(snapshot("NORTH", no_offers))) == "unknown_market"
  })
}

test "an invalid snapshot is refused, with the place of its fault" {
  (terms, place) = each(
    (`"fee":-1,"lot":1,"offers":[]`, "fee"),
    (`"fee":0,"lot":0,"offers":[]`, "lot"),
    (`"lot":1,"offers":[]`, "fee"),
    (`"fee":0,"lot":1,"offers":[{"price":0,"shares":1}]`, "offers[0].price"),
    (`"fee":0,"lot":1,"offers":[{"price":1.00001,"shares":1}]`, "offers[0].price"),
    (`"fee":0,"lot":1,"offers":[{"price":1,"shares":-5}]`, "offers[0].shares"),
    (`"fee":0,"lot":1,"offers":[{"price":1,"shares":5,"hole":true}]`, "hole"),
  )
  with_server(() => {
    reply = publish(snapshot("EAST", terms))
    expect status_of(reply) == "invalid" and reply.contains(place)
  })
}

test "a snapshot without the feed's signature is ignored" {
  with_server(() => {
    body = snapshot("EAST", no_offers)
    forgeries: List<Text> = [
      body,
      " {body}",
      signed(body, key: "some-other-feeds-key"),
      signed(body).replace(`"fee":0`, `"fee":9`),
      "{signed(body)[..2]} {body}",
    ]
    expect send("stranger", feed_port, forgeries[each(0..5)]) == ""
    expect status_of(publish(body)) == "stored"
  })
}

test "the server doesn't start with a weak key or a bad list of markets" {
  (key, markets, complaint) = each(
    ("", "--market EAST", "FEED_KEY isn't set"),
    ("short", "--market EAST", "at least 16 bytes"),
    ("sixteen-byte-key", "", "different markets"),
    ("sixteen-byte-key", "--market EAST --market EAST", "different markets"),
    ("sixteen-byte-key", "--market east", "capital letters"),
  )
  scenarios.run(main, autostart: false, settings: ["FEED_KEY={key}"], () => {
    result = run_command("{addresses} {markets}")
    expect result.exit_code == 2 and result.stderr.contains(complaint)
  })
}

test "the server stops at once when it's told to" {
  with_server(() => {
    since = checkpoint()
    send_sigterm()
    expect since.exit_codes() == [0] and checkpoint().at - since.at < 1000
  })
}
