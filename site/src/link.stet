// The part of a shared link that follows the #. Links are kept for years, so this form can't
// change, and a new one would need another marker.
import codec
import crc
import json
import ./puzzle { Proposal }

const marker = "charter-"

// It ends in a checksum, so that a link that's cut short or mistyped isn't another puzzle's.
pub fn write(proposal: Proposal) -> Text {
  body = json.encode(proposal)
  "{marker}{codec.base64_url(body)}.{codec.hex(crc.crc32(0, body).be_bytes())}"
}

pub fn read(text: Str) -> Proposal? {
  claim if result is some(proposal) { text == write(proposal) }

  (encoded, _) = (try text.strip_prefix(marker)).cut('.')
  body = try codec.from_base64_exact(encoded, codec.base64_url_safe)
  proposal = try json.try_decode<Proposal>(try body.utf8())
  if write(proposal) == text { proposal } else { none }
}

// A friend gets exactly the puzzle and the name that were shared.
pub proof fn reads_back(proposal: Proposal) {
  claim if write(proposal) returns text { read(text) == proposal }
}

pub proof fn nothing_cut_short_is_read(proposal: Proposal, size: Int) {
  claim if write(proposal) returns text
      and 0 <= size < text.size
      and text.first_bytes(size) returns part
      and read(part) returns found {
    found is none
  }
}

// Whether it's meant as a link, though it may have been cut short anywhere.
pub fn is_attempted(text: Str) -> Bool {
  not text.is_empty() and (text.starts_with(marker) or marker.starts_with(text))
}
