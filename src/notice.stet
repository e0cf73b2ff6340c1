// A draft and its revision, by which a reviser says which words they mean to publish.
import ./draft { Draft, has_unique_pairings }
import ./edition { Edition }
import ./pairing { Pairing, PairingId }
import ./refusal { Refusal }

pub type Notice {
  pub readonly id: Int,
  pub readonly name: Text,
  // It rises with each change to paragraphs, their order or their marks.
  pub readonly revision: Int,
  pub readonly draft: Draft,
}

pub fn Notice.from_saved(id: Int, take name: Text, revision: Int, take draft: Draft) -> Notice {
  Notice { id, name, revision, draft }
}

// Whether both have the same pairings, paragraphs, words and marks, in the same order.
pub spec fn read_alike(before: [Pairing], after: [Pairing]) -> Bool {
  after.size == before.size and every at, pairing in after {
    pairing.id == before[at].id
      and pairing.en.reads_as(before[at].en)
      and pairing.fr.reads_as(before[at].fr)
  }
}

// The claims are proved for each closure that the program passes, so they cover every route. A
// notice whose change is refused isn't saved.
pub fn Notice.change<T: Owned>(edit self, apply: fn(edit Draft) -> T fails Refusal) -> T {
  claim @revision >= old @revision
  claim if succeeds and has_unique_pairings((old @draft).pairings, (old @draft).last_id) {
    @revision > old @revision or read_alike((old @draft).pairings, @draft.pairings)
  }

  before = versions(@draft)
  outcome = apply(edit @draft)
  if versions(@draft) != before { @revision += 1 }
  outcome
}

fn versions(of: Draft) -> List<(PairingId, Int)> {
  of.pairings.map(pairing => (pairing.id, pairing.version))
}

pub fn Notice.edition(self, revision_read: Int) -> Edition {
  claim succeeds == (revision_read == @revision and edition.is_ready(@draft))
  claim if succeeds { result.is_text_of(@draft) }

  if revision_read != @revision { fail Refusal.changed_since_read }
  Edition.of(@draft)
}
