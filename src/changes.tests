import random

fn listed(text: Str) -> List<Text> { text.words().map(word => Text(word)) }

// A removed run is written as [-words], and an added one as [+words].
fn compared(confirmed: Str, present: Str) -> Text {
  (before, after) = (listed(confirmed), listed(present))
  between(before, after)
    .map(run => match run.kind {
      :kept => run.words.join(" ")
      :removed => "[-{run.words.join(" ")}]"
      :added => "[+{run.words.join(" ")}]"
    })
    .join(" ")
}

test compared {
  "", ""                      => ""
  "A B", "A B"                => ""
  "", "A B"                   => "[+A B]"
  "A B", ""                   => "[-A B]"
  "A B C D", "A X Y D"        => "A [-B C] [+X Y] D"
  "A B C", "B C A"            => "[-A] B C [+A]"
  "may refuse.", "May refuse" => "[-may refuse.] [+May refuse]"
  "40\u{a0}$ net", "40 $ net" => "[-40\u{a0}$] [+40 $] net"
}

// The confirmed words, with a "|" where they're shared out.
fn shared_out(confirmed: Str, first: Str, rest: Str) -> Text {
  (before, after) = (listed(confirmed), listed("{first} {rest}"))
  count = confirmed_with_first(listed(first).size, before, after)
  "{before[..count].join(" ")}|{before[count..].join(" ")}"
}

test shared_out {
  "A B C", "A B", "C"     => "A B|C"
  "", "A", "B"            => "|"
  "A B C", "A", "X C"     => "A|B C"
  "A B C", "A X", "Y C"   => "A B|C"
  "A B C", "A", "C"       => "A B|C"
  "A B C", "B", "C"       => "A B|C"
  "A B C", "A", "B"       => "A|B C"
  "A B", "X", "A B"       => "|A B"
  "A B C D", "X A B", "C" => "A B|C D"
}

// The most words that can be kept, by the textbook's table.
fn most_in_common(confirmed: [Text], present: [Text]) -> Int {
  var above = List.filled(present.size + 1, 0)
  for word in confirmed {
    var row: List<Int> = [0]
    for at, other in present {
      row.push(if word == other { above[at] + 1 } else { max(above[at + 1], row[at]) })
    }

    above = row
  }

  above[present.size]
}

fn drawn_words(edit rng: random.Rng, count: Int, vocabulary: Int) -> List<Text> {
  var drawn = List<Text>()
  for _ in 0..count { drawn.push("w{rng.below(vocabulary)}") }
  drawn
}

test "as many words are kept as possible, as long as that leaves at most 500 changed" (seed: u64) {
  var rng = random.new(seed)
  (longest, vocabulary) = ([4, 12, 100, 500][rng.below(4)], [2, 5, 40, 400][rng.below(4)])
  confirmed = drawn_words(edit rng, rng.below(longest), vocabulary)
  present = drawn_words(edit rng, rng.below(longest), vocabulary)
  runs = between(confirmed, present)
  most = most_in_common(confirmed, present)
  if confirmed != present and confirmed.size + present.size - 2 * most <= 500 {
    expect runs.filter(run => run.kind == :kept).sum(run => run.words.size) == most
  }
}

test "exactly 500 changed words in a long side are found, though a rare word has moved across it" {
  common = List.filled_by(5000, at => "w{at % 7}")
  var present = common + ["rare"]
  for at in 0..249 { present[20 * at] = "w{(20 * at + 3) % 7}" }
  confirmed = ["rare"] + common
  expect most_in_common(confirmed, present) == 5001 - 250
  expect between(confirmed, present).filter(run => run.kind != :kept).sum(run => run.words.size)
    == 500
}
