// Compares the words that a reviser confirmed with those that are there now.
import diff
import json { Json }

pub type Kind = kept | removed | added
pub Kind is Json

pub data Run {
  kind: Kind,
  words: [Text],
  // Its first word's position among the present words. A removed run has that of the word that it
  // belongs with, which is 0 at the side's start.
  at: Size,
}

// The words of all the runs besides those of one kind.
pub spec fn words_except(runs: [Run], kind: Kind) -> [Text] {
  runs.flat_map(run => if run.kind == kind { [] } else { run.words })
}

// No run is empty, neighbors differ in kind, and a removed one never directly follows an added one.
pub spec fn is_tidy(runs: [Run]) -> Bool {
  (every run in runs { run.words.size > 0 }) and every at in 1..runs.size {
    runs[at - 1].kind != runs[at].kind
      and not (runs[at - 1].kind == :added and runs[at].kind == :removed)
  }
}

// Keeps as many words as possible, unless that would leave more than 500 removed or added. Past
// that, the library's search may keep fewer, so that its time stays in proportion to the words.
pub fn between(confirmed: [Text], present: [Text]) -> List<Run> {
  claim result.is_empty() == (confirmed == present) and is_tidy(result)
  claim result.is_empty()
    or (words_except(result, :added) == confirmed and words_except(result, :removed) == present)

  var runs = List<Run>(), confirmed_done: Size = 0, present_done: Size = 0
  if confirmed == present { return runs }

  // The library only says where a kept run may start, and the words themselves say how long it is.
  for change in diff.items(confirmed, present) {
    invariant confirmed_done <= confirmed.size and present_done <= present.size
    invariant words_except(runs, :added) == confirmed[..confirmed_done]
    invariant words_except(runs, :removed) == present[..present_done]

    // The last run was kept, and can't be made any longer.
    invariant runs.is_empty()
      or (runs[runs.size - 1].kind == :kept
        and (confirmed_done == confirmed.size
          or present_done == present.size
          or confirmed[confirmed_done] != present[present_done]))

    :same(was_at, is_at) = change else continue
    if was_at < confirmed_done or is_at < present_done { continue }
    kept = present[is_at..].common_prefix(confirmed[was_at..])
    if kept.is_empty() { continue }

    runs.append(
      replacement(confirmed[confirmed_done..was_at], present[present_done..is_at], present_done)
    )

    prove words_except(runs, :added) == confirmed[..was_at]  // The runs now reach the kept words,
    prove words_except(runs, :removed) == present[..is_at]   // in both texts.

    // And those come next in both. Without these three steps, the proof takes a long search.
    prove kept == confirmed[was_at..was_at + kept.size]
      and kept == present[is_at..is_at + kept.size]
    runs.push(Run { kind: :kept, words: kept, at: is_at })
    confirmed_done = was_at + kept.size
    present_done = is_at + kept.size
  }

  runs + replacement(confirmed[confirmed_done..], present[present_done..], present_done)
}

// The runs for what was removed and added after this many of the present words. A removed run
// belongs with the first word that replaced it, or else with the word before it.
fn replacement(removed: [Text], added: [Text], at: Size) -> List<Run> {
  claim words_except(result, :added) == removed and words_except(result, :removed) == added
  claim is_tidy(result) and every run in result { run.kind != :kept }

  var runs = List<Run>()
  if not removed.is_empty() {
    belongs_with = if added.is_empty() and at > 0 { at - 1 } else { at }
    runs.push(Run { kind: :removed, words: removed, at: belongs_with })
  }

  if not added.is_empty() { runs.push(Run { kind: :added, words: added, at }) }
  runs
}

// How many of the confirmed words go with the first `count` of the present ones.
pub fn confirmed_with_first(count: Size, confirmed: [Text], present: [Text]) -> Size {
  claim confirmed != present or result == count

  if confirmed == present { return count }
  between(confirmed, present).filter(run => run.at < count).sum(run => match run.kind {
    :kept => min(run.words.size, count - run.at)
    :removed => run.words.size
    :added => 0
  })
}
