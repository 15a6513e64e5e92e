// The app's side of the protocol. Each datagram is a request, and gets a reply that isn't much
// longer.
import json
import ./preview { Reply, TooShort, respond }
import ./request { Invalid, Request, RequestId }

// A sender's address can be forged, so a long reply to a short request could be used to flood
// someone else. An app earns a longer reply by padding its request with spaces.
const max_amplification = 3

// Any JSON can say that it's a request, and then be told what's wrong with it. The last value of a
// repeated member counts.
const any_json = json.Options { allow_duplicates: true, keep_deeper_raw: true }

fn reply_to(datagram: [u8], id: RequestId?) -> Reply {
  // A valid request is answered just as it was sent, and anything else is refused.
  claim if json.decode_strict<Request>(datagram) returns request {
    respond(request) returned result
  } else {
    result is :invalid(_)
  }

  // Strict, since a misspelled "limit" would otherwise mean that there's no limit.
  request = json.decode_strict<Request>(datagram) catch e {
    return :invalid(Invalid { id, message: e.public_message() })
  }

  respond(request)
}

// Returns none, for no reply, unless the datagram says that it's a request. No reply says so, or
// one forged datagram could set two servers answering each other forever.
pub fn answer(datagram: [u8]) -> Text? {
  claim if result is some(reply) { reply.size <= 3 * datagram.size }

  // What's sent is the reply to this datagram if that fits, and else the padding that it needs.
  claim if result is not none { reply_to returned _ }
  claim every reply_to(asked, id) returned reply {
    pad_to = json.encode(reply).size.ceil_div(3)
    asked == datagram
      and if datagram.size >= pad_to {
        result is some(text) and json.spells(text, reply)
      } else {
        result is not some(text) or json.spells(text, Reply.too_short(TooShort { id, pad_to }))
      }
  }

  message = json.parse_with(datagram, any_json) catch _ { return none }
  if message.at("type").as_text() != "preview" { return none }

  id = RequestId.of(message.at("id").as_text() else "")
  reply = json.encode(reply_to(datagram, id))
  pad_to = reply.size.ceil_div(max_amplification)
  if datagram.size >= pad_to { return reply }

  refusal = json.encode(Reply.too_short(TooShort { id, pad_to }))
  if refusal.size <= max_amplification * datagram.size { refusal } else { none }
}
