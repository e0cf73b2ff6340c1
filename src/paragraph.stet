import json { Json }
import sql { Row }
import ./spans { Rewrite, Span }
import ./words { Words }

pub type ParagraphId = distinct Int
pub ParagraphId is Json
pub ParagraphId is Row

pub type CommentId = distinct Int
pub CommentId is Json
pub CommentId is Row

pub data Paragraph {
  id: ParagraphId,
  words: Words,
  version: Int = 1,  // It rises whenever the words change.
  is_out_of_date: Bool = false,
  comments: Map<CommentId, Span> = Map(),  // The words that each is about.
}

pub spec fn Paragraph.has_comment(self, id: CommentId, word: Int) -> Bool {
  @comments.get(id) is some(span) and span.has(word)
}

pub fn Paragraph.rewrite(edit self, take words: Words) {
  claim every id: CommentId { @comments.has(id) == (old @comments).has(id) }

  comparison = Rewrite(@words, words)
  for _, edit span in @comments { span = comparison.follow(span) }
  @words = words
  @version += 1
}

// Keeps the first `at` words, and returns the rest as a new paragraph.
pub fn Paragraph.split_off(edit self, at: Size, id: ParagraphId) -> Paragraph {
  require 0 < at < @words.size
  claim @words + result.words == old @words and @words.size == at
  claim @is_out_of_date == old @is_out_of_date and result.is_out_of_date == old @is_out_of_date

  // Each word has just the comments that it had, so a comment may now be on both halves.
  claim every comment: CommentId {
    every word in 0..(old @words).size {
      (old self).has_comment(comment, word)
        == if word < at {
          @has_comment(comment, word)
        } else {
          result.has_comment(comment, word - at)
        }
    }
  }

  rest = Paragraph {
    id,
    words: Words(copy @words[at..]),
    is_out_of_date: @is_out_of_date,
    comments: @comments_within(at, @words.size),
  }

  @comments = @comments_within(0, at)
  @words = Words(copy @words[..at])
  @version += 1
  rest
}

// The comments on a run of words, with their spans cut to it and counted from its start.
fn Paragraph.comments_within(self, start: Size, end: Size) -> Map<CommentId, Span> {
  require start < end
  claim every comment: CommentId {
    result.get(comment) == @comments.get(comment)?.within(start, end)
  }

  var kept = Map<CommentId, Span>()
  for comment, span in @comments {
    invariant every other: CommentId {
      kept.get(other)
        == if _rest.has(other) { none } else { @comments.get(other)?.within(start, end) }
    }

    if span.within(start, end) is some(part) { kept[comment] = part }
  }

  kept
}

pub fn Paragraph.append(edit self, next: Paragraph) {
  claim @words == old @words + next.words
  claim @is_out_of_date == (old @is_out_of_date or next.is_out_of_date)

  // Each word still has its comments. One that was on both now runs from its first word to its
  // last.
  claim every comment: CommentId, word: Int {
    if (old self).has_comment(comment, word)
        or next.has_comment(comment, word - (old @words).size) {
      @has_comment(comment, word)
    }
  }

  for comment, span in next.comments {
    invariant every other: CommentId, word: Int {
      if (old self).has_comment(other, word)
          or (not _rest.has(other) and next.has_comment(other, word - @words.size)) {
        @has_comment(other, word)
      }
    }

    shifted = Span { start: @words.size + span.start, end: @words.size + span.end }
    @comments[comment] = if @comments.get(comment) is some(own) {
      own.covering(shifted)
    } else {
      shifted
    }
  }

  @words = Words(@words + next.words)
  @is_out_of_date = @is_out_of_date or next.is_out_of_date
  @version += 1
}
