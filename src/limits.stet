// Each change loads its whole notice, so these keep one from growing too large to edit.
import error
import server/http

const max_paragraphs = 2000  // in both languages together
pub const max_paragraph_bytes = 20_000
const max_notice_bytes = 1_000_000
const max_comments = 2000
const max_anchors = 10_000  // A comment has one in each paragraph that has some of its words.
const max_confirmed_bytes = 2_000_000

// Showing a notice, a split and a restore compare confirmed words with present ones. In a full
// notice that has changed all through, that can take about 2 s or 200 MB, which is too near the
// server's usual limits.
pub fn for_slow_routes() -> http.Options { http.Options { cpu: 15s, memory: 512 << 20 } }

pub fn check_draft(paragraph_bytes: [Int], anchor_count: Int) {
  if paragraph_bytes.size > max_paragraphs {
    fail exceeded(max_paragraphs, "paragraphs in a notice")
  }

  for size in paragraph_bytes { check_paragraph(size) }

  if paragraph_bytes.sum() > max_notice_bytes {
    fail exceeded(max_notice_bytes, "bytes in a notice")
  }

  if anchor_count > max_anchors { fail exceeded(max_anchors, "commented passages in a notice") }
}

pub fn fits_in_paragraph(bytes: Int) -> Bool { bytes <= max_paragraph_bytes }

pub fn check_paragraph(bytes: Int) {
  claim succeeds == (bytes <= max_paragraph_bytes)

  if not fits_in_paragraph(bytes) { fail exceeded(max_paragraph_bytes, "bytes in a paragraph") }
}

pub fn check_comments(count: Int) {
  if count > max_comments { fail exceeded(max_comments, "comments on a notice") }
}

// A merge adds a space, so a notice can be just over the limit. A confirmation that doesn't make
// that worse is allowed.
pub fn check_confirmation(bytes_before: Int, bytes_after: Int) {
  if bytes_after > max(bytes_before, max_confirmed_bytes) {
    fail exceeded(max_confirmed_bytes, "bytes of confirmed words in a notice")
  }
}

fn exceeded(limit: Int, what: Literal) -> error.Error {
  error.new(422, "there can be at most {limit} {what}", code: "too_large")
}

test "a draft may reach each limit, and not pass it" {
  expect check_draft(List.filled(2000, 500), 10_000) succeeds
  expect check_draft(List.filled(50, 20_000), 0) succeeds
  expect check_draft(List.filled(2001, 1), 0) fails error.Error { status: 422, .. }
  expect check_draft([20_001], 0) fails error.Error { status: 422, .. }
  expect check_draft(List.filled(50, 20_000) + [1], 0) fails error.Error { status: 422, .. }
  expect check_draft([1], 10_001) fails error.Error { status: 422, .. }
}

test "a confirmation is refused only if it raises the total, and leaves it past the limit" {
  expect check_confirmation(0, 2_000_000) succeeds
  expect check_confirmation(2_000_002, each(2_000_001, 2_000_002)) succeeds
  expect check_confirmation(each(0, 2_000_000), 2_000_001) fails error.Error { status: 422, .. }
  expect check_confirmation(2_000_002, 2_000_003) fails error.Error { status: 422, .. }
}
