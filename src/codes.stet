// The codes by which the laboratory names its areas, stations, samples and closure rules.
import error
import json
import server/http

const code_characters = ascii_set_where(c => c is 'a'..='z' | '0'..='9' | '-' | '_' | '.')

// A code goes in paths, and has no capitals so that one thing can't be entered under two spellings.
pub type Code = Text
  where is_code(it), "must be 1 to 64 of a-z, 0-9, '-', '_' and '.', and not begin with '.'"

fn is_code(text: Str) -> Bool {
  1 <= text.size <= 64 and text.skip(0, code_characters) == text.size and not text.starts_with(".")
}

// Reads a code that a path is entering. A parameter that's a Code would get 404 if it didn't fit,
// which only suits one that's being looked up. The route says `:name*`, so that N/A gets here too.
// It's read as a code in a body would be, so that a bad one gets the message on Code.
pub fn new_code(field: Str, sent: http.WithSlashes) -> Code {
  json.decode<Code>(json.quote(sent.text)) catch unfit {
    refusal = error.new_with_cause(400, unfit.reason_as_sentence(), :invalid)
    fail error.with_log_tag(error.with_field(refusal, field), "unfit")
  }
}
