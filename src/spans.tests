import sim
import ./sketch { words_of }

// The span is in brackets, both in `marked` and in the result.
fn followed(marked: Str, rewritten: Str) -> Text {
  shown = words_of(marked)
  start = shown.find_where(word => word.starts_with("[")) else panic("no span starts")
  last = shown.find_where(word => word.ends_with("]")) else panic("no span ends")
  before = words_of(marked.replace("[", "").replace("]", ""))
  after = words_of(rewritten)

  span = Rewrite(before, after).follow(Span { start, end: last + 1 })
  inside = "[{words.spell(after[span.start..span.end])}]"
  words.spell(after[..span.start] + [inside] + after[span.end..])
}

test followed {
  "closed [on Monday] only", "now closed on Monday"    => "now closed [on Monday]"
  "closed [on Monday] only", "closed on Easter Monday only" => "closed [on Easter Monday] only"
  "closed on [Mondy] only", "closed on Monday morning only" => "closed on [Monday morning] only"
  "[closed on Monday] only", "on Monday only"          => "[on Monday] only"
  "closed [on Monday] only", "closed only"             => "[closed only]"
  "a [b] c", "x y"                                     => "[x y]"
  "[Pay now.] The road is shut.", "The road is shut. Pay now." => "The road is shut. [Pay now.]"
  "the road and [the] bridge", "the road and a bridge" => "the road and [a] bridge"
  "a b [a] c", "z a b a c"                             => "z a b [a] c"
}

test "a comment goes with its sentence, though other sentences have the same words" {
  expect followed(
    "Pay [the fee] today. The road is shut until we set the fee for trucks.",
    "The road is shut until we set the fee for trucks. Pay the fee today.",
  ) == "The road is shut until we set the fee for trucks. Pay [the fee] today."

  expect followed(
    "[The road] is shut. The road opens soon.",
    "The ferry runs. The road is shut. The road opens soon.",
  ) == "The ferry runs. [The road] is shut. The road opens soon."
}

test "a comment on several sentences is still on them all when they change places" {
  expect followed("[Pay now. The road is shut.]", "The road is shut. Pay now.")
    == "[The road is shut. Pay now.]"
}

test "a comment on a deleted sentence doesn't take another sentence's words for its own" {
  expect followed("[Residents must register.] Residents must pay.", "Residents must pay.")
    == "[Residents must pay.]"
}

type Letter = a | b | c
type Letters = List<Letter> where it.size > 0

fn spelled(letters: Letters) -> Words { Words(letters.map(letter => Text(letter.name))) }

test "a span always lands inside the new words, and stays put if they're the same" (
  before: Letters,
  after: Letters,
) {
  start = Sim.below(before.size)
  span = Span { start, end: start + 1 + Sim.below(before.size - start) }
  expect Rewrite(spelled(before), spelled(after)).follow(span).end <= after.size
  expect Rewrite(spelled(before), spelled(before)).follow(span) == span
}
