// The part of a shared link that follows the #. Links are kept for years, so this form can't
// change, and a new one would need another marker.
import codec
import crc
import json
import ./puzzle { Proposal }

const marker = "charter-"

// It ends in a checksum, so that a link that's cut short or mistyped isn't another puzzle's.
pub fn write(proposal: Proposal) -> Text {
  body = json.encode(proposal)
  "{marker}{codec.base64_url(body)}.{codec.hex(crc.crc32(0, body).be_bytes())}"
}

pub fn read(text: Str) -> Proposal? {
  (encoded, _) = (try text.strip_prefix(marker)).cut('.')
  body = try codec.from_base64_exact(encoded, codec.base64_url_safe)
  proposal = try json.try_decode<Proposal>(try body.utf8())
  if write(proposal) == text { proposal } else { none }
}

// Whether it's meant as a link, though it may have been cut short anywhere.
pub fn is_attempted(text: Str) -> Bool {
  not text.is_empty() and (text.starts_with(marker) or marker.starts_with(text))
}
