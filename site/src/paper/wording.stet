// What a joint's papers and the job's both say.
import ../rules/release { Signature }

pub const spares_note =
  "Each spare bolt has a spare nut, and at least one spare washer if its size takes any."

pub fn release_line(revision: Int, signature: Signature) -> Text {
  "Rev {revision} · {signature.by} · {signature.on}"
}
