// Tells the director's orders from anyone else's. A datagram's sender can be forged and its bytes
// can be overheard, so each order is signed, and the key itself is never sent.
import codec
import keys
import server/config
import ./orders { Order }
import ./protocol { Problem }

pub check Signed { pub order: Order }

// The runtime refuses to start with a signing key that's too short.
pub fn key() -> keys.Key {
  Keys.get_signing_key("DIRECTOR_KEY")
    else fail config.exit_error(2, "set DIRECTOR_KEY to a secret of at least 16 bytes")
}

// The last word is the HMAC-SHA-256, in hex, of the others with one space between each.
pub fn authenticate(key: keys.Key, words: [Text]) -> Signed fails Problem {
  // The signature is checked under this key, and covers every word that the order is read from.
  claim if succeeds {
    words.size > 0
      and any keys.verify(used_key, message, _) returned verified {
        verified is not none
          and identical(used_key, key)
          and message == words[..words.size - 1].join(" ").bytes
      }
      and any orders.parse_order(parsed) returned order {
        parsed == words[..words.size - 1] and order == result.order
      }
  }

  last = words.last() else fail :forbidden
  signature = codec.from_hex(last) else fail :forbidden
  signed_words = words[..words.size - 1]
  verified = keys.verify(key, signed_words.join(" "), signature) catch _ { fail :unavailable }
  if verified is none { fail :forbidden }
  Signed { order: orders.parse_order(signed_words) else fail :malformed }
}
