// Why a sweep can always find an item, and why its measure is right. A position is *filled* once
// the rank that `sources` has for it has been sent.

part of sweep

spec fn Sweep.is_sound(self) -> Bool {
  end = @top + @partners.size
  is_inverse(@sources, @targets)
    and is_reordering(@targets)
    and are_paired(@partners, @sources, @top, @sent)
    and (every at in 0..@top { @sources[at] < @top + @sent })
    and (every at in end..@sources.size { @sources[at] >= @top + @sent })
    and @tally.is_of(@targets, 0, @top + @sent)
}

spec fn are_paired(partners: [Int], sources: [Int], top: Int, sent: Int) -> Bool {
  0 <= top
    and 0 <= sent <= partners.size
    and top + partners.size <= sources.size <= max_narrow_items
    and (every later in 0..sources.size {
      0 <= sources[later] < sources.size and every at in 0..later { sources[at] != sources[later] }
    })
    and every at in 0..partners.size {
      (partner, is_filled) = (partners[at], sources[top + at] < top + sent)
      -top <= partner < partners.size
        and if at >= sent and is_filled {
          0 <= partner < sent and sources[top + partner] >= top + sent and partners[partner] == at
        } else if at >= sent {
          partner == at
        } else {
          is_filled
            or (sent <= partner and sources[top + partner] < top + sent and partners[partner] == at)
        }
    }
}

// `items` is the stretch that has partners.
spec fn are_found<T: Exact>(
  items: [T],
  ranked: [T],
  partners: [Int],
  sources: [Int],
  top: Int,
  sent: Int,
) -> Bool {
  0 <= top
    and items.size == partners.size
    and top + items.size <= sources.size == ranked.size
    and every at in 0..items.size {
      source = sources[top + at]
      rank = if source < top + sent { source } else { top + partners[at] }
      0 <= rank < ranked.size and identical(items[at], ranked[rank])
    }
}

spec fn paired_up(partners: [Int], rank: Int, to: Int) -> [Int] {
  require 0 <= rank < partners.size, 0 <= to < partners.size
  require 0 <= partners[rank] < partners.size, 0 <= partners[to] < partners.size

  partners.with_item_at(partners[to], partners[rank]).with_item_at(partners[rank], partners[to])
}

spec fn swapped<T: Exact>(items: [T], a: Int, b: Int) -> [T] {
  require 0 <= a < items.size, 0 <= b < items.size

  items.with_item_at(a, items[b]).with_item_at(b, items[a])
}

proof fn one_swap<T: Any>(
  items: [T],
  partners: [Int],
  sources: [Int],
  top: Int,
  rank: Int,
  to: Int,
) {
  require are_paired(partners, sources, top, rank), items.size == partners.size
  require rank < partners.size, 0 <= to < partners.size, sources[top + to] == top + rank

  claim 0 <= partners[rank] <= rank <= partners[to] < partners.size
  claim are_paired(paired_up(partners, rank, to), sources, top, rank + 1)
  claim every ranked: List<T> {
    if are_found(items, ranked, partners, sources, top, rank) {
      are_found(
        swapped(items, partners[rank], to),
        ranked,
        paired_up(partners, rank, to),
        sources,
        top,
        rank + 1,
      )
    }
  }
}

proof fn staying_loses_nothing<T: Any>(
  items: [T],
  partners: [Int],
  sources: [Int],
  top: Int,
  sent: Int,
  count: Int,
) {
  require are_paired(partners, sources, top, sent)
  require 0 <= count <= partners.size - sent,
    every at in top + sent..top + sent + count { sources[at] == at }

  claim are_paired(partners, sources, top, sent + count)
  claim every ranked: List<T> {
    if are_found(items, ranked, partners, sources, top, sent) {
      are_found(items, ranked, partners, sources, top, sent + count)
    }
  }
}

spec fn has_counted(numbers: [Int], before: [Int]) -> Bool {
  numbers.size >= before.size and every at in 0..numbers.size {
    numbers[at] == if at < before.size { before[at] } else { at }
  }
}

proof fn growing_loses_nothing<T: Any>(sweep: Sweep, partners: [Int], items: [T]) {
  spec top = sweep.top

  require sweep.is_sound(), items.size == sweep.targets.size
  require has_counted(partners, sweep.partners), top + partners.size <= items.size

  claim are_paired(partners, sweep.sources, top, sweep.sent)
  claim every ranked: List<T> {
    if sweep.has_sent(sweep.sent_count(), items, ranked) {
      are_found(items[top..top + partners.size], ranked, partners, sweep.sources, top, sweep.sent)
    }
  }
}

spec fn Sweep.has_slid_from(self, before: Sweep) -> Bool {
  step = @top - before.top
  @targets == before.targets
    and @sources == before.sources
    and step >= 0
    and @sent == before.sent - step
    and @partners.size == before.partners.size - step
    and every at in 0..@partners.size { @partners[at] == before.partners[at + step] - step }
}

proof fn sliding_loses_nothing<T: Any>(before: Sweep, after: Sweep, items: [T]) {
  spec count = before.sent_count()

  require after.is_sound(), after.has_slid_from(before)

  claim every ranked: List<T> {
    if before.has_sent(count, items, ranked) { after.has_sent(count, items, ranked) }
  }
}

proof fn moves_are_bounded(positions: [Int], first: Int, count: Int) {
  require first >= 0,
    0 <= count <= positions.size,
    every position in positions { position < max_narrow_items }

  spec moves = moves_of(positions, first, count)
  claim moves.moved <= count
    and moves.total <= count * max_narrow_items
    and moves.down <= max_narrow_items
  claim every at in 0..count {
    positions[at] <= first + at + moves.down and (moves.moved > 0 or positions[at] == first + at)
  }

  if count > 0 { moves_are_bounded(positions, first, count - 1) }
}
