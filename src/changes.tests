import random

// Unlike `sketch.words_of`, it takes a text with no words.
fn split_words(text: Str) -> List<Text> { text.words().map(word => Text(word)) }

// A removed run is written as [-words], and an added one as [+words].
fn compared(confirmed: Str, present: Str) -> Text {
  (before, after) = (split_words(confirmed), split_words(present))
  between(before, after)
    .map(run => match run.kind {
      :kept => run.words.join(" ")
      :removed => "[-{run.words.join(" ")}]"
      :added => "[+{run.words.join(" ")}]"
    })
    .join(" ")
}

test compared {
  "", ""                      => ""
  "A B", "A B"                => ""
  "", "A B"                   => "[+A B]"
  "A B", ""                   => "[-A B]"
  "A B C D", "A X Y D"        => "A [-B C] [+X Y] D"
  "A B C", "B C A"            => "[-A] B C [+A]"
  "may refuse.", "May refuse" => "[-may refuse.] [+May refuse]"
  "40\u{a0}$ net", "40 $ net" => "[-40\u{a0}$] [+40 $] net"
}

// Both texts are compared each way round, so that the run is removed and then added.
fn lined_up(longer: Str, shorter: Str) -> Text {
  removal = compared(longer, shorter)
  expect compared(shorter, longer) == removal.replace("[-", "[+")
  removal
}

test lined_up {
  "The road is closed. The ferry runs.", "The ferry runs." => "[-The road is closed.] The ferry runs."
  "Go. A b c? A b d!", "Go. A b d!"                        => "Go. [-A b c?] A b d!"
  "A b… A b… A b… C", "A b… A b… C"                        => "[-A b…] A b… A b… C"
  "A b. c. d b. c.", "A b. c."                             => "A b. [-c. d b.] c."
  "A (b.) A c", "A c"                                      => "[-A (b.)] A c"
  "« A b. » « A c. »", "« A c. »"                          => "[-« A b. »] « A c. »"
  "x » b. » c", "x » c"                                    => "x » [-b. »] c"
  "A b; A c", "A c"                                        => "A [-b; A] c"
  "A b A b", "A b"                                         => "A b [-A b]"
}

test "a run may move next to another change or past it, but a replacement stays" {
  expect compared("Hello. A b. A c.", "Hi. A c.") == "[-Hello. A b.] [+Hi.] A c."
  expect compared("Go. A b c. A b d.", "Go. A x b d.") == "Go. [-A b c.] A [+x] b d."
  expect compared("A b. A c.", "A x c.") == "A [-b. A] [+x] c."
}

// The confirmed words, with a "|" where they're shared out.
fn shared_out(confirmed: Str, first: Str, rest: Str) -> Text {
  (before, after) = (split_words(confirmed), split_words("{first} {rest}"))
  count = confirmed_with_first(split_words(first).size, before, after)
  "{before[..count].join(" ")}|{before[count..].join(" ")}"
}

test shared_out {
  "A B C", "A B", "C"          => "A B|C"
  "", "A", "B"                 => "|"
  "A B C", "A", "X C"          => "A|B C"
  "A B C", "A X", "Y C"        => "A B|C"
  "A B C", "A", "C"            => "A B|C"
  "A B C", "B", "C"            => "A B|C"
  "A B C", "A", "B"            => "A|B C"
  "A B", "X", "A B"            => "|A B"
  "A B C D", "X A B", "C"      => "A B|C D"
  "Z. A b. A c.", "Z.", "A c." => "Z. A b.|A c."
}

// The present words have a "," between their parts, and so do the confirmed ones that are returned.
fn shared_among(confirmed: Str, parts: Str) -> Text {
  sizes: List<Size> = parts.split(',').map(part => split_words(part).size)
  shares_in_older_draft(split_words(confirmed), split_words(parts.replace(",", " ")), sizes)
    .map(share => share.join(" "))
    .join(",")
}

test shared_among {
  "A B C", "X"       => "A B C"
  "A B C D E", "B,D" => "A B C,D E"
  "A B C", "A,X,Y,C" => "A,B,,C"
  "A B", "X,A,Y,B,Z" => ",A,,B,"
  "A B C", "B C,A"   => "A B C,"
}

// The most words that can be kept, by the textbook's table.
fn most_in_common(confirmed: [Text], present: [Text]) -> Int {
  var above = List.filled(present.size + 1, 0)
  for word in confirmed {
    var row: List<Int> = [0]
    for at, other in present {
      row.push(if word == other { above[at] + 1 } else { max(above[at + 1], row[at]) })
    }

    above = row
  }

  above[present.size]
}

fn drawn_words(edit rng: random.Rng, count: Int, vocabulary: Int) -> List<Text> {
  var drawn = List<Text>()
  for _ in 0..count {
    number = rng.below(vocabulary)
    drawn.push(if number % 3 == 1 { "w{number}." } else { "w{number}" })
  }

  drawn
}

test "as many words are kept as possible, as long as that leaves at most 500 changed" (seed: u64) {
  var rng = random.new(seed)
  (longest, vocabulary) = ([4, 12, 100, 500][rng.below(4)], [2, 5, 40, 400][rng.below(4)])
  confirmed = drawn_words(edit rng, rng.below(longest), vocabulary)
  present = drawn_words(edit rng, rng.below(longest), vocabulary)
  runs = between(confirmed, present)
  most = most_in_common(confirmed, present)
  if confirmed != present and confirmed.size + present.size - 2 * most <= 500 {
    expect runs.filter(run => run.kind == :kept).sum(run => run.words.size) == most
  }
}

test "exactly 500 changed words in a long side are found, though a rare word has moved across it" {
  common = List.filled_by(5000, at => "w{at % 7}")
  var present = common + ["rare"]
  for at in 0..249 { present[20 * at] = "w{(20 * at + 3) % 7}" }
  confirmed = ["rare"] + common
  expect most_in_common(confirmed, present) == 5001 - 250
  expect between(confirmed, present).filter(run => run.kind != :kept).sum(run => run.words.size)
    == 500
}

// Tries a run at every place in its own text, and returns where it would start at those that keep
// the same words and finish a sentence. A place can't take in words of the text's other runs.
fn sentence_places(text: [Text], is_kept: [Bool], start: Size, size: Size) -> List<Int> {
  var places = List<Int>()
  for other in 0..=text.size - size {
    (low, high) = (min(start, other), max(start, other) + size)
    if is_kept[low..start].has(false) or is_kept[start + size..high].has(false) { continue }
    if text[..other] + text[other + size..] != text[..start] + text[start + size..] { continue }
    if other + size == text.size or text[other + size - 1].ends_with(".") { places.push(other) }
  }

  places
}

test "a run that only removes or only adds is at the first place where it finishes a sentence" (
  seed: u64,
) {
  var rng = random.new(seed)
  for _ in 0..50 {
    vocabulary = 2 + rng.below(4)
    confirmed = drawn_words(edit rng, rng.below(16), vocabulary)
    present = drawn_words(edit rng, rng.below(16), vocabulary)
    runs = between(confirmed, present)
    for at, run in runs {
      is_replacement = runs[max(at - 1, 0)..].first_items(if at == 0 { 2 } else { 3 })
          .count(each => each.kind != :kept)
        > 1
      if run.kind == :kept or is_replacement { continue }

      (text, unseen) = if run.kind == :removed {
        (confirmed, Kind.added)
      } else {
        (present, Kind.removed)
      }

      is_kept = runs
        .filter(each => each.kind != unseen)
        .flat_map(each => List.filled(each.words.size, each.kind == :kept))
      start = runs[..at].filter(each => each.kind != unseen).sum(each => each.words.size)
      if sentence_places(text, is_kept, start, run.words.size).first() is some(first) {
        expect start == first
      }
    }
  }
}
