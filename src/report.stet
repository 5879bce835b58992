// Words what became of a block, in one line that begins with "whole" or "damaged".
import ./block { Damage, Span }
import ./file_name
import ./heading { Heading }
import ./save { Outcome }
import ./section { BlockId }

pub fn line(id: BlockId, heading: read Heading?, outcome: Outcome) -> Text {
  name = if heading is some(known) { file_name.safe(known.name) } else { "block {u32(id).hex(8)}" }
  match outcome {
    :saved(saved_name) => whole(name, saved_name)
    :mended(saved_name, rebuilt) => "{whole(name, saved_name)}: rebuilt {sections(rebuilt)}"
    :damaged(damage) => "damaged: {name}: {reason(damage)}"
  }
}

fn whole(name: Str, saved_name: Str) -> Text {
  if saved_name == name { "whole: {name}" } else { "whole: {name}: saved as {saved_name}" }
}

fn reason(damage: Damage) -> Text {
  match damage {
    :no_heading(missing, last_seen) => {
      known = [Span { first: 0, last: 0 }] + missing
      "missing {sections(known)}, and any after {last_seen}"
    }
    :missing(missing) => "missing {sections(missing)}"
    :rival_headings(missing) => {
      gaps = if missing.is_empty() { "" } else { "missing {sections(missing)}, and " }
      "{gaps}it has two headings that disagree"
    }
    :wrong_length => "its length isn't the one in its heading"
    :wrong_digest => "its contents don't match the digest in its heading"
  }
}

fn sections(spans: [Span]) -> Text {
  if spans is [only] and only.first == only.last { return "section {only.first}" }
  ranges = spans.map(span => {
    if span.first == span.last { "{span.first}" } else { "{span.first}-{span.last}" }
  })

  "sections {ranges.join(", ")}"
}
