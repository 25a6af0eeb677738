// All of a technician's work, and every way in which it can change.
import json { Json }
import ./criteria { Criterion, Limit, Limits }
import ./interpretation { Offset, usual_offset }
import ./plausible { Strictness }
import ./specimen { Change, Specimen }
import ./verdict { Specification }

// Sister specimens, which are held to the same limits. `chosen` is the one that's being worked on.
pub data Batch is Json {
  name: Text,
  note: Text = "",
  specimens: List<Specimen>,
  chosen: Size = 0,
  limits: Limits = Map(),
  // Whether figures are rounded before they're judged.
  is_rounded: Bool = false,
  offset: Offset = usual_offset,
  strictness: Strictness = :usual,
} where chosen < specimens.size

pub type Bench { pub readonly batches: List<Batch>, pub readonly chosen: Size = 0 }
  where chosen < batches.size
  // No pin ends beyond its specimen's readings. Saved work that breaks this is unreadable.
  claim every batch in @batches {
    every specimen in batch.specimens { specimen.pins_fit() }
  }
  // So is saved work with a limit that its field would refuse.
  claim every batch in @batches {
    every criterion, limit in batch.limits { criterion.takes(limit) }
  }

pub Bench is Json

pub type Edit =
  | open_batch(Size)
  | open_specimen(Size)
  | add_batch(Specimen)
  | add_sister(Specimen)
  | change_specimen(Size, Change)
  | set_limit(Criterion, Limit?)
  | round_before_judging(Bool)
  | set_offset(Offset)
  | set_strictness(Strictness)

pub fn Bench.new(take batches: List<Batch>) -> Bench {
  require batches.all(batch => batch.specimens.all(specimen => specimen.pins_fit()))
  require batches.all(batch => batch.limits.all((criterion, limit) => criterion.takes(limit)))

  Bench { batches }
}

pub fn Bench.batch(self) -> read Batch { @batches[@chosen] }

pub fn Batch.specimen(self) -> read Specimen { @specimens[@chosen] }

pub fn Batch.specification(self) -> Specification {
  Specification { limits: @limits, is_rounded: @is_rounded }
}

pub fn Bench.unused_name(self) -> Text {
  names = @batches.flat_map(batch => batch.specimens.map(specimen => specimen.name))
  var number = 1
  while names.has("Specimen {number}") { number += 1 }
  "Specimen {number}"
}

spec fn keeps_readings(before: [Batch], after: [Batch]) -> Bool {
  before.size <= after.size and every b in 0..before.size {
    before[b].specimens.size <= after[b].specimens.size and every s in 0..before[b].specimens.size {
      identical(after[b].specimens[s].recording, before[b].specimens[s].recording)
    }
  }
}

pub fn Bench.apply(edit self, wanted: Edit) {
  require if wanted is :add_batch(added) | :add_sister(added) { added.pins_fit() }
  require if wanted is :set_limit(criterion, some(limit)) { criterion.takes(limit) }
  claim keeps_readings(old @batches, @batches)

  // A new specimen goes on the bench just as it was pasted, and is opened.
  claim if wanted is :add_batch(added) | :add_sister(added) {
    identical(@batch().specimen(), added)
  }

  claim if wanted is :add_batch(_) { not @batch().is_rounded }

  // No edit reaches a specimen that it doesn't name, so the others keep every choice.
  claim every b, batch in old @batches {
    every s, before in batch.specimens {
      (b == old @chosen and wanted is :change_specimen(at, _) and at == s)
        or identical(@batches[b].specimens[s], before)
    }
  }

  // What she enters is what's kept, and nothing else alters what a batch is judged by.
  claim every at, before in old @batches {
    (after, is_open) = (@batches[at], at == old @chosen)
    after.offset == (if is_open and wanted is :set_offset(offset) { offset } else { before.offset })
      and after.is_rounded
        == (if is_open and wanted is :round_before_judging(is_ticked) {
          is_ticked
        } else {
          before.is_rounded
        })
      and after.strictness
        == (if is_open and wanted is :set_strictness(strictness) {
          strictness
        } else {
          before.strictness
        })
      and every criterion: Criterion {
        after.limits.get(criterion)
          == if is_open and wanted is :set_limit(named, limit) and named == criterion {
            limit
          } else {
            before.limits.get(criterion)
          }
      }
  }

  match wanted {
    :open_batch(at) => @chosen = at
    :open_specimen(at) => @batches[@chosen].chosen = at
    :add_batch(specimen) => {
      @batches.push(Batch { name: specimen.name, specimens: [specimen] })
      @chosen = @batches.size - 1
    }
    :add_sister(specimen) => {
      edit batch = @batches[@chosen]
      batch.specimens.push(specimen)
      batch.chosen = batch.specimens.size - 1
    }
    :change_specimen(at, change) => @batches[@chosen].specimens[at].apply(change)
    :set_limit(criterion, some(limit)) => @batches[@chosen].limits[criterion] = limit
    :set_limit(criterion, none) => _ = @batches[@chosen].limits.swap_remove(criterion)
    :round_before_judging(is_ticked) => @batches[@chosen].is_rounded = is_ticked
    :set_offset(offset) => @batches[@chosen].offset = offset
    :set_strictness(strictness) => @batches[@chosen].strictness = strictness
  }
}

// The invented specimens stay, so there's always something on the bench.
pub fn Bench.can_remove_specimen(self) -> Bool {
  not @batch().specimen().is_invented and (@batches.size > 1 or @batch().specimens.size > 1)
}

// Removes the open specimen, along with its batch if it has no sisters.
pub fn Bench.remove_specimen(edit self) {
  spec before = old @batches
  spec open = before[old @chosen]
  spec is_kept =
    open.specimens[open.chosen].is_invented or (before.size == 1 and open.specimens.size == 1)

  // Just the open specimen goes. The others keep their readings, choices, limits and order.
  claim if is_kept {
    identical(self, old self)
  } else if open.specimens.size == 1 {
    identical(@batches[..], before.without(old @chosen))
  } else {
    left = @batches[old @chosen]
    identical(@batches[..], before.with_item_at(old @chosen, left))
      and identical(left.specimens[..], open.specimens.without(open.chosen))
      and identical(left, Batch { ..open, specimens: left.specimens, chosen: left.chosen })
  }

  if not @can_remove_specimen() { return }
  if @batch().specimens.size == 1 {
    gone = @chosen
    @chosen = max(gone - 1, 0)
    _ = @batches.remove(gone)
  } else {
    edit batch = @batches[@chosen]
    gone = batch.chosen
    batch.chosen = max(gone - 1, 0)
    _ = batch.specimens.remove(gone)
  }
}
