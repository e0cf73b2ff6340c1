// Compares the words that a reviser confirmed with those that are there now.
import diff
import json { Json }
import ./sentences

pub type Kind = kept | removed | added
pub Kind is Json

pub data Run {
  kind: Kind,
  words: [Text],
  // Its first word's position among the present words. A removed run has that of the word that it
  // belongs with, which is 0 at the side's start.
  at: Size,
}

// The words of all the runs besides those of one kind.
pub spec fn words_except(runs: [Run], kind: Kind) -> [Text] {
  runs.flat_map(run => if run.kind == kind { [] } else { run.words })
}

// No run is empty, neighbors differ in kind, and a removed one never directly follows an added one.
pub spec fn is_tidy(runs: [Run]) -> Bool {
  (every run in runs { run.words.size > 0 }) and every at in 1..runs.size {
    runs[at - 1].kind != runs[at].kind
      and not (runs[at - 1].kind == :added and runs[at].kind == :removed)
  }
}

pub spec fn kept_count(runs: [Run]) -> Int {
  runs.sum(run => if run.kind == :kept { run.words.size } else { 0 })
}

pub fn between(confirmed: [Text], present: [Text]) -> List<Run> {
  claim result.is_empty() == (confirmed == present) and is_tidy(result)
  claim result.is_empty()
    or (words_except(result, :added) == confirmed and words_except(result, :removed) == present)

  // Lining the runs up with sentences keeps as many words as the comparison did.
  claim result.is_empty() or kept_count(result) == most_kept(confirmed, present).was_at.size

  if confirmed == present { return [] }
  var kept = most_kept(confirmed, present)
  kept.line_up(confirmed, present)
  runs_around(kept, confirmed, present)
}

// Where each kept word is, among the confirmed words and among the present ones.
data Kept { was_at: List<Size> = [], is_at: List<Size> = [] }

spec fn rise_within(positions: [Size], words: [Text]) -> Bool {
  (every position in positions { position < words.size })
    and every at in 1..positions.size { positions[at - 1] < positions[at] }
}

spec fn Kept.is_in(self, confirmed: [Text], present: [Text]) -> Bool {
  @was_at.size == @is_at.size
    and rise_within(@was_at, confirmed)
    and rise_within(@is_at, present)
    and every at in 0..@was_at.size { confirmed[@was_at[at]] == present[@is_at[at]] }
}

// The position just after the first `count` kept words.
fn after_first(count: Size, positions: [Size]) -> Size {
  if count == 0 { 0 } else { positions[count - 1] + 1 }
}

// Keeps as many words as possible, unless that would leave more than 500 removed or added. Past
// that, the library's search may keep fewer, so that its time stays in proportion to the words.
fn most_kept(confirmed: [Text], present: [Text]) -> Kept {
  claim result.is_in(confirmed, present)

  // The library only says where a kept run may start, and the words themselves say how long it is.
  var kept = Kept {}
  for change in diff.items(confirmed, present) {
    :same(was_at, is_at) = change else continue
    count = kept.was_at.size
    if was_at < after_first(count, kept.was_at) or is_at < after_first(count, kept.is_at) {
      continue
    }

    for offset in 0..present[is_at..].common_prefix(confirmed[was_at..]).size {
      kept.was_at.push(was_at + offset)
      kept.is_at.push(is_at + offset)
    }
  }

  kept
}

// Moves each run that only removes words, or only adds them, to the first place where it finishes a
// sentence. `most_kept` leaves each as late as it can be, so only earlier places have to be tried.
fn Kept.line_up(edit self, confirmed: [Text], present: [Text]) {
  proved require @is_in(confirmed, present)
  claim @is_in(confirmed, present) and @was_at.size == (old @was_at).size

  for last_place in 1..=@was_at.size {
    invariant @is_in(confirmed, present) and @was_at.size == (old @was_at).size

    // A run that moves may meet another of its kind, and the two may then move on as one.
    var place = last_place
    loop {
      removed = skipped_after(place, @was_at, confirmed)
      added = skipped_after(place, @is_at, present)
      if (removed > 0) == (added > 0) { break }
      earlier = if removed > 0 {
        move_run(place, edit @was_at, confirmed)
      } else {
        move_run(place, edit @is_at, present)
      }

      if earlier == place { break }
      place = earlier
    }
  }
}

// How many words are left out between the first `count` kept ones and the rest.
fn skipped_after(count: Size, positions: [Size], words: [Text]) -> Size {
  (positions.get(count) else words.size) - after_first(count, positions)
}

// A run's place is the number of kept words before it. It can pass the last of those if it ends
// with the same word, which is then kept instead. Returns its new place.
fn move_run(place: Size, edit positions: List<Size>, words: [Text]) -> Size {
  proved require rise_within(positions, words)
  claim rise_within(positions, words) and positions.size == (old positions).size
  claim every at in 0..positions.size { words[positions[at]] == words[(old positions)[at]] }

  (start, size) = (after_first(place, positions), skipped_after(place, positions, words))
  var best = place
  for earlier in reverse 0..place {
    invariant earlier <= best <= place
    invariant every at in earlier..place { words[positions[at]] == words[positions[at] + size] }

    passed = positions[earlier]
    if passed != start - (place - earlier) or words[passed] != words[passed + size] { break }
    if sentences.ends_at(words, passed + size) { best = earlier }
  }

  for at in best..place { positions[at] += size }
  best
}

fn runs_around(kept: Kept, confirmed: [Text], present: [Text]) -> List<Run> {
  from confirmed, present
  proved require kept.is_in(confirmed, present)
  claim words_except(result, :added) == confirmed and words_except(result, :removed) == present
  claim is_tidy(result) and kept_count(result) == kept.was_at.size

  var runs = List<Run>(), done: Size = 0, confirmed_done: Size = 0, present_done: Size = 0
  while done < kept.was_at.size {
    invariant done <= kept.was_at.size and kept_count(runs) == done and is_tidy(runs)
    invariant words_except(runs, :added) == confirmed[..confirmed_done]
    invariant words_except(runs, :removed) == present[..present_done]

    // The last run was kept, and can't be made any longer.
    invariant runs.is_empty()
      or (runs[runs.size - 1].kind == :kept
        and (done == kept.was_at.size
          or kept.was_at[done] != confirmed_done
          or kept.is_at[done] != present_done))

    (was_at, is_at, count) = (kept.was_at[done], kept.is_at[done], kept.run_size(done))
    runs.append(
      replacement(confirmed[confirmed_done..was_at], present[present_done..is_at], present_done)
    )

    prove words_except(runs, :added) == confirmed[..was_at]  // The runs now reach the kept words,
    prove words_except(runs, :removed) == present[..is_at]   // in both texts.
    runs.push(Run { kind: :kept, words: present[is_at..is_at + count], at: is_at })
    done += count
    confirmed_done = was_at + count
    present_done = is_at + count
  }

  runs + replacement(confirmed[confirmed_done..], present[present_done..], present_done)
}

// How many kept words, from this one on, have nothing removed or added between them.
fn Kept.run_size(self, first: Size) -> Size {
  var count: Size = 1
  while first + count < @was_at.size
      and @was_at[first + count] == @was_at[first] + count
      and @is_at[first + count] == @is_at[first] + count {
    count += 1
  }

  count
}

// The runs for what was removed and added after this many of the present words. A removed run
// belongs with the first word that replaced it, or else with the word before it.
fn replacement(removed: [Text], added: [Text], at: Size) -> List<Run> {
  claim words_except(result, :added) == removed and words_except(result, :removed) == added
  claim is_tidy(result) and every run in result { run.kind != :kept }

  var runs = List<Run>()
  if not removed.is_empty() {
    belongs_with = if added.is_empty() and at > 0 { at - 1 } else { at }
    runs.push(Run { kind: :removed, words: removed, at: belongs_with })
  }

  if not added.is_empty() { runs.push(Run { kind: :added, words: added, at }) }
  runs
}

// How many of the confirmed words go with the first `count` of the present ones.
pub fn confirmed_with_first(count: Size, confirmed: [Text], present: [Text]) -> Size {
  claim confirmed != present or result == count

  if confirmed == present { return count }
  confirmed_counts(confirmed, present)[count]
}

// An older draft has a side's confirmed words, but not their paragraphs. This guesses each
// paragraph's share, given their present sizes. Newer drafts remember it, so no edit needs this.
pub fn shares_in_older_draft(
  confirmed: [Text],
  present: [Text],
  sizes: [Size],
) -> List<List<Text>> {
  require confirmed != present and not sizes.is_empty()
  claim result.size == sizes.size and result.flat_map(share => share) == confirmed

  counts = confirmed_counts(confirmed, present)
  var made = List<List<Text>>(), confirmed_done: Size = 0, present_done: Size = 0
  for size in sizes[..sizes.size - 1] {
    present_done += size
    made.push(copy confirmed[confirmed_done..counts[present_done]])
    confirmed_done = counts[present_done]
  }

  made.push(copy confirmed[confirmed_done..])
  made
}

// For each number of present words, from none to all, how many confirmed words go with them. The
// two texts have to differ, or there are no runs to go by.
fn confirmed_counts(confirmed: [Text], present: [Text]) -> List<Size> {
  var counts = List<Size>(), done: Size = 0
  for run in between(confirmed, present) {
    counts.grow_to(run.at + 1, done)
    if run.kind == :kept {
      for offset in 1..run.words.size { counts.push(done + offset) }
    }

    if run.kind != :added { done += run.words.size }
  }

  counts.grow_to(present.size + 1, done)
  counts
}
