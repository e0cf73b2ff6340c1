// Runs of words in a paragraph, and where they are once it has been rewritten.
import diff
import ./words { Words }

// Words are counted from 0, and `end` is the first one after the run.
pub data Span { start: Size, end: Size } where start < end

pub fn Span.of_all(all: Words) -> Span { Span { start: 0, end: all.size } }

pub fn Span.covering(self, other: Span) -> Span {
  Span { start: min(@start, other.start), end: max(@end, other.end) }
}

// The part that's in a run of words, counted from the run's start.
pub fn Span.within(self, start: Size, end: Size) -> Span? {
  (from, to) = (max(@start, start), min(@end, end))
  if from < to { Span { start: from - start, end: to - start } } else { none }
}

pub spec fn Span.has(self, word: Int) -> Bool { @start <= word < @end }

// A comparison of a paragraph's words before and after a rewrite.
pub type Rewrite {
  before: Words,
  after: Words,
  spaced_before: Text,
  spaced_after: Text,

  // For each old word, the new ones that stand for it. That's itself if it was kept, and otherwise
  // whatever is now between its kept neighbors, which may be nothing.
  successors: List<(Size, Size)>,
}

pub fn Rewrite.new(before: Words, after: Words) -> Rewrite {
  var successors = List<(Size, Size)>(), gap_start: Size = 0
  for change in diff.items(before, after) {
    :same(was_at, is_at) = change else continue
    successors.grow_to(was_at, (gap_start, is_at))
    successors.push((is_at, is_at + 1))
    gap_start = is_at + 1
  }

  successors.grow_to(before.size, (gap_start, after.size))
  Rewrite { before, after, spaced_before: spaced(before), spaced_after: spaced(after), successors }
}

// A span stays on its words, or else goes to the ones that replaced them. If they were deleted, it
// covers the whole paragraph.
pub fn Rewrite.follow(self, span: Span) -> Span {
  phrase = @before[span.start..span.end]
  (start, end) = (@successors[span.start].0, @successors[span.end - 1].1)

  // A diff takes a phrase that has moved for one that was deleted.
  if @after[start..end] != phrase and @moved_to(phrase) is some(at) {
    return Span { start: at, end: at + phrase.size }
  }

  if start < end { Span { start, end } } else { Span.of_all(@after) }
}

// Where a phrase now begins, if it's there exactly once both before and after.
fn Rewrite.moved_to(self, phrase: [Text]) -> Size? {
  wanted = spaced(phrase)
  at = try only_offset(wanted, @spaced_after)
  if only_offset(wanted, @spaced_before) is none { return none }
  @spaced_after.bytes[..at].count(byte => byte == ' ')
}

// With a space at each end, a search only finds whole words.
fn spaced(phrase: [Text]) -> Text { " {words.spell(phrase)} " }

fn only_offset(wanted: Str, text: Str) -> Size? {
  at = try text.bytes.find_bytes(wanted)
  if text.bytes[at + 1..].contains(wanted) { none } else { at }
}
