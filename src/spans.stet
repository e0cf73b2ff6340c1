// Runs of words in a paragraph, and where they are once it has been rewritten.
import diff
import ./sentences
import ./words { Words }

// Words are counted from 0, and `end` is the first one after the run.
pub data Span { start: Size, end: Size } where start < end

pub fn Span.of_all(all: Words) -> Span { Span { start: 0, end: all.size } }

fn Span.of_word(at: Size) -> Span { Span { start: at, end: at + 1 } }

pub fn Span.covering(self, other: Span) -> Span {
  Span { start: min(@start, other.start), end: max(@end, other.end) }
}

// The part that's in a run of words, counted from the run's start.
pub fn Span.within(self, start: Size, end: Size) -> Span? {
  (from, to) = (max(@start, start), min(@end, end))
  if from < to { Span { start: from - start, end: to - start } } else { none }
}

pub spec fn Span.has(self, word: Int) -> Bool { @start <= word < @end }

// A comparison of a paragraph's words before and after a rewrite.
pub type Rewrite {
  // In these, each word of a sentence that was kept is replaced by a label of its own. So it can't
  // be taken for the same word in another sentence.
  before: Words,
  after: Words,
  spaced_before: Text,
  spaced_after: Text,

  // For each old word, the new ones that stand for it. That's itself if it was kept, and otherwise
  // whatever was written between its kept neighbors, which may be nothing.
  successors: List<Span?>,
}

// No word has a tab.
fn label(position: Size) -> Text { "\t{position}" }

fn is_label(word: Text) -> Bool { word.starts_with("\t") }

pub fn Rewrite.new(old_words: Words, new_words: Words) -> Rewrite {
  kept = sentences.kept_words(old_words, new_words)
  var before = copy old_words, after = copy new_words
  for (was_at, is_at) in kept {
    before[was_at] = label(was_at)
    after[is_at] = label(was_at)
  }

  var successors = List<Span?>(), gap_start: Size = 0
  for change in diff.items(before, after) {
    :same(was_at, is_at) = change else continue
    successors.grow_to(was_at, written_between(after, gap_start, is_at))
    successors.push(Span.of_word(is_at))
    gap_start = is_at + 1
  }

  successors.grow_to(before.size, written_between(after, gap_start, after.size))

  // A diff takes words that have moved for ones that were deleted.
  for (was_at, is_at) in kept { successors[was_at] = Span.of_word(is_at) }
  Rewrite { spaced_before: spaced(before), spaced_after: spaced(after), before, after, successors }
}

// A sentence that has only moved there doesn't replace anything.
fn written_between(after: [Text], start: Size, end: Size) -> Span? {
  first = try after[start..end].find_where(word => not is_label(word))
  last = try after[start..end].find_last_where(word => not is_label(word))
  Span { start: start + first, end: start + last + 1 }
}

// A span stays on its words, or else goes to the ones that replaced them. If they were deleted, it
// covers the whole paragraph.
pub fn Rewrite.follow(self, span: Span) -> Span {
  var found: Span? = none
  for successor in @successors[span.start..span.end] {
    if successor is some(next) { found = next.covering(found else next) }
  }

  phrase = @before[span.start..span.end]
  if found is some(now) and @after[now.start..now.end] == phrase { return now }

  // It may have moved within its sentence, or with one that was also reworded.
  if @moved_to(span) is some(at) { return Span { start: at, end: at + phrase.size } }
  found else Span.of_all(@after)
}

// Where a span's words now begin, if they're there exactly once both before and after.
fn Rewrite.moved_to(self, span: Span) -> Size? {
  phrase = @before[span.start..span.end]

  // A label leaves only one place to look.
  if phrase.find_where(is_label) is some(offset) {
    kept = @successors[span.start + offset] else panic("a labeled word was kept")
    start = try Size.of(kept.start - offset)
    return if @after[start..].first_items(phrase.size) == phrase { start } else { none }
  }

  wanted = spaced(phrase)
  at = try only_offset(wanted, @spaced_after)
  if only_offset(wanted, @spaced_before) is none { return none }
  @spaced_after.bytes[..at].count(byte => byte == ' ')
}

// With a space at each end, a search only finds whole words.
fn spaced(phrase: [Text]) -> Text { " {words.spell(phrase)} " }

fn only_offset(wanted: Str, text: Str) -> Size? {
  at = try text.bytes.find_bytes(wanted)
  if text.bytes[at + 1..].contains(wanted) { none } else { at }
}
