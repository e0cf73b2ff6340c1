import random
import sim
import ./sketch { words_of }

// The span is in brackets, both in `marked` and in the result.
fn followed(marked: Str, rewritten: Str) -> Text {
  shown = words_of(marked)
  start = shown.find_where(word => word.starts_with("[")) else panic("no span starts")
  last = shown.find_where(word => word.ends_with("]")) else panic("no span ends")
  before = words_of(marked.replace("[", "").replace("]", ""))
  after = words_of(rewritten)

  span = Rewrite(before, after).follow(Span { start, end: last + 1 })
  inside = "[{words.spell(after[span.start..span.end])}]"
  words.spell(after[..span.start] + [inside] + after[span.end..])
}

test followed {
  "closed [on Monday] only", "now closed on Monday"    => "now closed [on Monday]"
  "closed [on Monday] only", "closed on Easter Monday only" => "closed [on Easter Monday] only"
  "closed on [Mondy] only", "closed on Monday morning only" => "closed on [Monday morning] only"
  "[closed on Monday] only", "on Monday only"          => "[on Monday] only"
  "closed [on Monday] only", "closed only"             => "[closed only]"
  "a [b] c", "x y"                                     => "[x y]"
  "[Pay now.] The road is shut.", "The road is shut. Pay now." => "The road is shut. [Pay now.]"
  "the road and [the] bridge", "the road and a bridge" => "the road and [a] bridge"
  "a b [a] c", "z a b a c"                             => "z a b [a] c"
}

test "a comment goes with its sentence, though other sentences have the same words" {
  expect followed(
    "Pay [the fee] today. The road is shut until we set the fee for trucks.",
    "The road is shut until we set the fee for trucks. Pay the fee today.",
  ) == "The road is shut until we set the fee for trucks. Pay [the fee] today."

  expect followed(
    "[The road] is shut. The road opens soon.",
    "The ferry runs. The road is shut. The road opens soon.",
  ) == "The ferry runs. [The road] is shut. The road opens soon."
}

test "a comment is found in a sentence that was both moved and reworded" {
  expect followed(
    "Pay [the fee] now. We set the fee for all cars.",
    "We set the fee for all cars. Pay the fee today.",
  ) == "We set the fee for all cars. Pay [the fee] today."
}

test "a comment stays whole if it runs from a kept sentence into a reworded one" {
  expect followed(
    "Go [now. Pay] us. The road is shut all week.",
    "The road is shut all week. Go now. Pay them.",
  ) == "The road is shut all week. Go [now. Pay] them."
}

test "a comment on several sentences is still on them all when they change places" {
  expect followed("[Pay now. The road is shut.]", "The road is shut. Pay now.")
    == "[The road is shut. Pay now.]"
}

test "a comment on a deleted sentence doesn't take another sentence's words for its own" {
  expect followed("[Residents must register.] Residents must pay.", "Residents must pay.")
    == "[Residents must pay.]"
}

type Letter = a | b | c
type Letters = List<Letter> where it.size > 0

fn spelled(letters: Letters) -> Words { Words(letters.map(letter => Text(letter.name))) }

test "a span always lands inside the new words, and stays put if they're the same" (
  before: Letters,
  after: Letters,
) {
  start = Sim.below(before.size)
  span = Span { start, end: start + 1 + Sim.below(before.size - start) }
  expect Rewrite(spelled(before), spelled(after)).follow(span).end <= after.size
  expect Rewrite(spelled(before), spelled(before)).follow(span) == span
}

// Different sentences, which share most of their words.
fn any_sentences(edit rng: random.Rng, count: Int) -> List<List<Text>> {
  endings = ["c.", "c?", "c\u{a0}!", "c…", "c.\"", "c.\u{a0}»", "c. »"]
  var made = List<List<Text>>()
  for _ in 0..count {
    opening = List.filled_by(rng.below(4), _ => Text(["a", "b"][rng.below(2)]))
    made.push_unique(opening + words_of(endings[rng.below(endings.size)]))
  }

  made
}

// Each word of these sentences, as its sentence's number and its position in that.
fn origins(sentences: [List<Text>], order: [Int]) -> List<(Int, Int)> {
  order.flat_map(number => List.filled_by(sentences[number].size, at => (number, at)))
}

test "a comment keeps to its words however sentences are moved, added or deleted" (seed: u64) {
  var rng = random.new(seed)
  sentences = any_sentences(edit rng, 8)
  old_count = 1 + rng.below(sentences.size)
  var order = List.filled_by(sentences.size, number => number)
  before = origins(sentences, order[..old_count])
  rng.shuffle(edit order)
  after = origins(sentences, order[..1 + rng.below(order.size)])

  comparison = Rewrite(
    Words(before.map(((number, at)) => copy sentences[number][at])),
    Words(after.map(((number, at)) => copy sentences[number][at])),
  )

  has_new_words = after.any(((number, _)) => number >= old_count)
  for start in 0..before.size {
    for end in start + 1..=before.size {
      span = comparison.follow(Span { start, end })
      kept = before[start..end].filter_map(word => after.find(word))
      expect kept.all(at => span.start <= at < span.end)

      // New words may be taken to replace those that were deleted.
      if kept.size == end - start or not has_new_words {
        expect span == Span { start: kept.min() else 0, end: (kept.max() else after.size - 1) + 1 }
      }
    }
  }
}
