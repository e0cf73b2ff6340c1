import json { Json }
import sql { Row }
import ./lists
import ./spans { Rewrite, Span }
import ./words { Words }

pub type ParagraphId = distinct Int
pub ParagraphId is Json
pub ParagraphId is Row

pub type CommentId = distinct Int
pub CommentId is Json
pub CommentId is Row

pub data Paragraph {
  id: ParagraphId,
  words: Words,
  version: Int = 1,  // It rises whenever the words change.
  is_out_of_date: Bool = false,
  comments: Map<CommentId, Span> = Map(),  // The words that each is about.
}

// Whether it's a later state of `before`. If the version is the same, so are the words.
pub spec fn Paragraph.follows(self, before: Paragraph) -> Bool {
  @id == before.id
    and @version >= before.version
    and (@version > before.version or @words == before.words)
}

// All but its mark, which is all that a change to other paragraphs may touch.
pub spec fn Paragraph.content(self) -> Paragraph { Paragraph { ..self, is_out_of_date: false } }

pub spec fn Paragraph.has_comment(self, id: CommentId, word: Int) -> Bool {
  @comments.get(id) is some(span) and span.has(word)
}

// It has the same mark and the same comments, though they may be on other words.
pub spec fn Paragraph.is_rewrite_of(self, before: Paragraph) -> Bool {
  @follows(before)
    and @is_out_of_date == before.is_out_of_date
    and every comment: CommentId { @comments.has(comment) == before.comments.has(comment) }
}

pub fn Paragraph.rewrite(edit self, take words: Words) {
  claim @is_rewrite_of(old self) and @words == old words

  if not @comments.is_empty() {
    comparison = Rewrite(@words, words)
    for _, edit span in @comments { span = comparison.follow(span) }
  }

  @words = words
  @version += 1
}

// The words that a comment is on here, which are none if it isn't on this paragraph.
pub spec fn Paragraph.words_under(self, comment: CommentId) -> [Text] {
  span = @comments.get(comment) else return []
  @words[min(span.start, @words.size)..min(span.end, @words.size)]
}

// The comments whose words here aren't exactly those that they were on in `before`.
pub fn Paragraph.comments_on_other_words(self, before: Paragraph) -> Set<CommentId> {
  claim every comment: CommentId {
    result.has(comment)
      == (before.comments.has(comment) and @words_under(comment) != before.words_under(comment))
  }

  var found = Set<CommentId>()
  for comment, was in before.comments {
    now = @comments.get(comment) else panic("a rewritten paragraph keeps its comments")
    if @words[now.start..now.end] != before.words[was.start..was.end] { found.add(comment) }
  }

  found
}

// The first half keeps the paragraph's id, and both keep its mark. Each word has just the comments
// that it had, so a comment may now be on both halves.
pub spec fn Paragraph.splits_into(self, first: Paragraph, rest: Paragraph) -> Bool {
  first.follows(self)
    and first.words + rest.words == @words
    and first.is_out_of_date == @is_out_of_date
    and rest.is_out_of_date == @is_out_of_date
    and every comment: CommentId {
      every word in 0..@words.size {
        @has_comment(comment, word)
          == if word < first.words.size {
            first.has_comment(comment, word)
          } else {
            rest.has_comment(comment, word - first.words.size)
          }
      }
    }
}

// Keeps the first `at` words, and returns the rest as a new paragraph.
pub fn Paragraph.split_off(edit self, at: Size, id: ParagraphId) -> Paragraph {
  require 0 < at < @words.size
  claim (old self).splits_into(self, result) and @words.size == at and result.id == id

  rest = Paragraph {
    id,
    words: Words(copy @words[at..]),
    is_out_of_date: @is_out_of_date,
    comments: @comments_within(at, @words.size),
  }

  @comments = @comments_within(0, at)
  @words = Words(copy @words[..at])
  @version += 1
  rest
}

// The comments on a run of words, with their spans cut to it and counted from its start.
fn Paragraph.comments_within(self, start: Size, end: Size) -> Map<CommentId, Span> {
  require start < end
  claim every comment: CommentId {
    result.get(comment) == @comments.get(comment)?.within(start, end)
  }

  var kept = Map<CommentId, Span>()
  for comment, span in @comments {
    invariant every other: CommentId {
      kept.get(other)
        == if _rest.has(other) { none } else { @comments.get(other)?.within(start, end) }
    }

    if span.within(start, end) is some(part) { kept[comment] = part }
  }

  kept
}

// It has the first one's id, and is stale just if one of the two was. Each word still has its
// comments, and one that was on both now runs from its first word to its last.
pub spec fn Paragraph.is_join_of(self, first: Paragraph, next: Paragraph) -> Bool {
  @follows(first)
    and @words == first.words + next.words
    and @is_out_of_date == (first.is_out_of_date or next.is_out_of_date)
    and every comment: CommentId {
      @comments.has(comment) == (first.comments.has(comment) or next.comments.has(comment))
    }
    and every comment: CommentId, word: Int {
      if first.has_comment(comment, word) or next.has_comment(comment, word - first.words.size) {
        @has_comment(comment, word)
      }
    }
}

pub fn Paragraph.append(edit self, next: Paragraph) {
  claim @is_join_of(old self, next)

  for comment, span in next.comments {
    invariant every other: CommentId {
      @comments.has(other)
        == ((old @comments).has(other) or (next.comments.has(other) and not _rest.has(other)))
    }

    invariant every other: CommentId, word: Int {
      if (old self).has_comment(other, word)
          or (not _rest.has(other) and next.has_comment(other, word - @words.size)) {
        @has_comment(other, word)
      }
    }

    shifted = Span { start: @words.size + span.start, end: @words.size + span.end }
    @comments[comment] = if @comments.get(comment) is some(own) {
      own.covering(shifted)
    } else {
      shifted
    }
  }

  @words = Words(@words + next.words)
  @is_out_of_date = @is_out_of_date or next.is_out_of_date
  @version += 1
}

// Whether it has one more comment, on these words, and is otherwise as it was.
pub spec fn Paragraph.has_gained(
  self,
  before: Paragraph,
  comment: CommentId,
  start: Int,
  end: Int,
) -> Bool {
  identical(self, Paragraph { ..before, comments: @comments })
    and (@comments.get(comment) is some(span) and span.start == start and span.end == end)
    and every other: CommentId {
      other == comment or @comments.get(other) == before.comments.get(other)
    }
}

// ## Among other paragraphs

// Whether the one at `at` was split after this many words, and the others are untouched.
pub spec fn has_split(
  before: [Paragraph],
  after: [Paragraph],
  at: Int,
  word: Int,
  rest: ParagraphId,
) -> Bool {
  lists.differ_only_at(before, after, at, old_count: 1, count: 2)
    and before[at].splits_into(after[at], after[at + 1])
    and after[at].words.size == word
    and after[at + 1].id == rest
}

// Whether the one at `at` was joined to the next, and the others are untouched.
pub spec fn has_joined(before: [Paragraph], after: [Paragraph], at: Int) -> Bool {
  lists.differ_only_at(before, after, at, old_count: 2, count: 1)
    and after[at].is_join_of(before[at], before[at + 1])
}

// Whether each is there just once, and none has an id that's yet to be given out.
pub spec fn are_unique(paragraphs: [Paragraph], last_id: Int) -> Bool {
  paragraphs.all_distinct(each => each.id) and every each in paragraphs { Int(each.id) <= last_id }
}

// Whether each paragraph is a later state of one that was there or has a new id, and they're still
// unique if they were. The claims say this of a side, of a language and of a whole draft.
pub spec fn keeps_track(
  before: [Paragraph],
  last_before: Int,
  after: [Paragraph],
  last_after: Int,
) -> Bool {
  last_before <= last_after
    and (are_unique(after, last_after) or not are_unique(before, last_before))
    and every now in after {
      last_before < Int(now.id) <= last_after or any was in before { now.follows(was) }
    }
}

pub spec fn has_blank(paragraphs: [Paragraph]) -> Bool {
  any each in paragraphs { not words.can_be_read(each.words) }
}

// Whether each either has a new id, or has the mark and the comments of one that was there.
pub spec fn are_new_or_rewrites(after: [Paragraph], before: [Paragraph], last_id: Int) -> Bool {
  every now in after {
    Int(now.id) > last_id or any was in before { now.is_rewrite_of(was) }
  }
}

// Whether a comment that was on it is now on other words there, or it has gone.
pub spec fn Paragraph.displaces(self, comment: CommentId, after: [Paragraph]) -> Bool {
  at = after.find_where(each => each.id == @id) else return @comments.has(comment)
  after[at].words_under(comment) != @words_under(comment) and @comments.has(comment)
}

pub fn displaced_comments(before: [Paragraph], after: [Paragraph]) -> Set<CommentId> {
  claim every comment: CommentId {
    result.has(comment) == any was in before { was.displaces(comment, after) }
  }

  var found = Set<CommentId>()
  for was in before {
    if after.find_where(each => each.id == was.id) is some(at) {
      found.add_all(after[at].comments_on_other_words(was))
    } else {
      found.extend(was.comments.keys())
    }
  }

  found
}
