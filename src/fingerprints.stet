// What tells identical answers apart from different ones, without their words.
import codec
import sha256
import server/store

// Anyone could check a guess against the digest. So it's private, and other code can't send it,
// print it or sort by it. It can only ask whether two fingerprints are equal.
pub type Fingerprint { digest: Text }

pub Fingerprint is store.Row

// It's saved as the digest alone. This is only for the store, though no claim can keep other code
// from calling it.
pub Fingerprint is StandIn {
  fn stand_in(self) -> Text { copy @digest }
  fn from_stand_in(take digest: Text) -> Fingerprint? { Fingerprint { digest } }
}

pub fn Fingerprint.of(letters: [u8]) -> Fingerprint {
  Fingerprint { digest: codec.hex(sha256.sha256(letters)) }
}

// No real answer has this one.
pub const of_no_letters = Fingerprint.of("")

// A claim in main.stet lists the code that may call this.
pub fn Fingerprint.index_key(self) -> Text { @digest }
