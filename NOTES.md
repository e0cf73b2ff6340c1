# Notes

## Open questions
The spec is a short brief. These are the choices that its owner is likeliest to want otherwise.

- **Does a move in one language reorder the other?** Here it does, when the paragraph is alone on
  its side of a pairing: the whole pairing moves, and nothing goes out of date. A paragraph that
  moves away from others in its pairing goes alone, since nobody can tell which translated words
  are its own.
- **Does an editor who updates a stale translation clear it?** Not here. Both sides have then been
  rewritten, and only a reviser clears them.
- **Do open comments block publication?** Not here. The spec names only stale translations.

## Rules that must always hold
1. Every paragraph belongs to exactly one pairing, and pairings run in the same order in both
   languages.
2. Splitting or joining never changes a word, and never makes a translation stale.
3. When words change, their counterparts are out of date until a reviser confirms them. If both
   sides were rewritten, neither is assumed correct.
4. Nothing is published while a pairing is out of date or lacks a language.
5. Nobody confirms, publishes or overwrites words that they haven't seen.
6. A comment stays with its text, and is never lost.
7. An editor changes only their own language's words, and only a reviser confirms or publishes.
