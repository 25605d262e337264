// Counts the characters that open or close a tag or an attribute's value, for proofs about markup.
//
// Text can't add a tag or an attribute without one of these. So if a document's count doesn't
// depend on the text that's put in it, no text adds either.
import markup

pub spec fn count(html: Html) -> Int { in_bytes(html.text()) }

spec fn in_bytes(source: [u8]) -> Int {
  opaque

  source.count(byte => byte is '<' | '>' | '"' | '\'')
}

pub proof fn adds_up(first: [u8], second: [u8]) {
  about in_bytes(first + second)
  claim in_bytes(first + second) == in_bytes(first) + in_bytes(second)
}

// This is each hole of a template, with the literal text that follows it.
pub proof fn escaped_text_adds_none(before: [u8], text: [u8], after: [u8]) {
  about in_bytes(before + text.html_escaped() + after)
  claim in_bytes(before + text.html_escaped() + after) == in_bytes(before) + in_bytes(after)

  html_reads_back(text)
}
