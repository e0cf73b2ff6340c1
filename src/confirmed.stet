// A side's paragraphs as a reviser confirmed them, and how they follow splits, joins and
// regrouping.
import ./changes
import ./paragraph { Paragraph, ParagraphId, has_blank }
import ./words { Words }

// `id` is the paragraph that stands for it, which may have been removed or have moved away.
pub data Confirmed { id: ParagraphId?, words: Words }

pub spec fn words_in(list: [Confirmed]) -> [Text] { list.flat_map(each => each.words) }

pub fn spell(list: [Confirmed]) -> Text { list.map(each => words.spell(each.words)).join(" ") }

// Whether it has just these paragraphs, with their present words.
pub fn is_same(list: [Confirmed], paragraphs: [Paragraph]) -> Bool {
  list.size == paragraphs.size and every at, each in list {
    each.id == paragraphs[at].id and each.words == paragraphs[at].words
  }
}

pub fn of(paragraphs: [Paragraph]) -> List<Confirmed> {
  claim is_same(result, paragraphs) and words_in(result) == paragraphs.flat_map(each => each.words)

  paragraphs.map(each => Confirmed { id: each.id, words: each.words })
}

// For a draft that was saved with only its confirmed words. Each paragraph gets those that the page
// shows in it.
pub fn shared_among(paragraphs: [Paragraph], take all: Words) -> List<Confirmed> {
  if paragraphs.is_empty() { return [Confirmed { id: none, words: all }] }
  present = paragraphs.flat_map(each => copy each.words)
  if present == all { return of(paragraphs) }

  var list = List<Confirmed>()
  for at, share in changes.shares_in_older_draft(
    all,
    present,
    paragraphs.map(each => each.words.size),
  ) {
    list.push(Confirmed { id: paragraphs[at].id, words: Words.of(copy share) else continue })
  }

  list
}

// `likely` is the paragraph's position on its side, which is also its place in the list if the side
// is unchanged. Trying that first lets the prover see that a split or a join leaves such a side
// unchanged. A plain search would find the same one, but only because no id is in the list twice,
// and that isn't proved.
fn find(list: [Confirmed], id: ParagraphId, likely: Size) -> Size? {
  if list.get(likely)?.id == id { likely } else { list.find_where(each => each.id == id) }
}

// The paragraph at `at` is about to be split after this many words. A half that gets none of its
// confirmed words is as good as added.
pub fn split(
  edit list: List<Confirmed>,
  whole: Paragraph,
  at: Size,
  word: Size,
  rest: ParagraphId,
) {
  require 0 < word < whole.words.size
  claim words_in(list) == words_in(old list)

  own = find(list, whole.id, at) else return
  all = copy list[own].words
  count = changes.confirmed_with_first(word, all, whole.words)
  if count == 0 {
    list[own].id = rest
  } else if count < all.size {
    list[own].words = Words(copy all[..count])
    list.insert(own + 1, Confirmed { id: rest, words: Words(copy all[count..]) })
  }
}

// The paragraph at `at` is about to be joined to the next. If both were confirmed, but not one
// straight after the other, they're still remembered apart.
pub fn join(edit list: List<Confirmed>, first: ParagraphId, next: ParagraphId, at: Size) {
  claim words_in(list) == words_in(old list)

  second = find(list, next, at + 1) else return
  own = find(list, first, at) else {
    list[second].id = first
    return
  }

  if second == own + 1 {
    joined = list.remove(second)
    list[own].words.append(joined.words)
    spec before = old list
    prove identical(before, before[..own] + [before[own]] + [before[own + 1]] + before[own + 2..])
    prove identical(list, before[..own] + [list[own]] + before[own + 2..])
  }
}

// A paragraph that has moved may have been confirmed on two sides. Before those become one, the
// side that doesn't have it lets go of its id, so that it stands for just one.
pub fn release_ids(edit list: List<Confirmed>, paragraphs: [Paragraph], other: [Confirmed]) {
  claim words_in(list) == words_in(old list)
  claim is_same(list, paragraphs) or not is_same(old list, paragraphs)

  wanted = Set.of(other.filter_map(each => each.id))
  for edit each in list {
    if each.id is some(id) and wanted.has(id) and not paragraphs.any(own => own.id == id) {
      each.id = none
    }
  }
}

// How many come before the first that's one of these paragraphs, or all if none is.
pub fn count_before(list: [Confirmed], paragraphs: [Paragraph]) -> Size {
  ids = Set.of(paragraphs.map(each => each.id))
  list.find_where(each => each.id is some(id) and ids.has(id)) else list.size
}

pub spec fn Confirmed.is_among(self, paragraphs: [Paragraph]) -> Bool {
  any own in paragraphs { own.id == @id }
}

// ## Restoring

// Whether these have just the words, breaks and order of `list`. A paragraph that was there keeps
// its id, and is untouched if its words were right. One that wasn't is new, and has this mark.
pub spec fn are_restored(
  paragraphs: [Paragraph],
  list: [Confirmed],
  before: [Paragraph],
  last_id: Int,
  mark: Bool,
) -> Bool {
  paragraphs.size == list.size and every at, now in paragraphs {
    now.words == list[at].words
      and if not list[at].is_among(before) {
        Int(now.id) > last_id and now.comments.is_empty() and now.is_out_of_date == mark
      } else {
        (any earlier in 0..at { list[earlier].id == list[at].id })
          or (now.id == list[at].id and any was in before {
            identical(now, was) or (now.is_rewrite_of(was) and now.words != was.words)
          })
      }
  }
}

// Whether a restore has nothing to put back. A paragraph that was removed and typed again in its
// place will do for the confirmed one.
pub fn is_in_place(list: [Confirmed], paragraphs: [Paragraph]) -> Bool {
  claim not result or words_in(list) == paragraphs.flat_map(each => each.words)

  list.size == paragraphs.size and every at, each in list {
    each.words == paragraphs[at].words
      and (each.id == paragraphs[at].id or not paragraphs.any(own => own.id == each.id))
  }
}

// A split can leave one with nothing to read. Its words go to the one before it, or else the next.
// An older draft may have a blank paragraph, which stays if it's unchanged.
pub fn readable(list: [Confirmed], paragraphs: [Paragraph]) -> List<Confirmed> {
  proved require any each in list { words.can_be_read(each.words) }
  claim words_in(result) == words_in(list) and not result.is_empty()
  claim identical(result, list) or any each in list { not words.can_be_read(each.words) }
  claim every each in result { words.can_be_read(each.words) or has_blank(paragraphs) }

  var made = List<Confirmed>(), leading = List<Text>()
  for at, each in list {
    invariant words_in(made) + leading == words_in(list[..at])
    invariant leading.is_empty() or made.is_empty()
    invariant every earlier in made { words.can_be_read(earlier.words) or has_blank(paragraphs) }

    invariant not made.is_empty()
      or every earlier in list[..at] { not words.can_be_read(earlier.words) }
    invariant (identical(made, list[..at]) and leading.is_empty())
      or any earlier in list[..at] { not words.can_be_read(earlier.words) }

    stays = not words.is_blank(each.words)
      or paragraphs.any(own => own.id == each.id and own.words == each.words)
    if stays {
      made.push(Confirmed { id: each.id, words: Words(leading + each.words) })
      leading.clear()
    } else if made.is_empty() {
      leading.extend(each.words)
    } else {
      spec host = made[made.size - 1]
      made[made.size - 1].words.extend(each.words)
      prove every word in host.words { made[made.size - 1].words.has(word) }
    }
  }

  made
}
