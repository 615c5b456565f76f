// Decides how a growing row gets its room. This only does arithmetic, and moves nothing.
//
//   | previous row | before | the row | own | next row | after_next | ... | last row | tail |

// The free slots around a row. The first row's `before` runs from the start of the workspace. The
// last row's `own` is the whole tail, and it has no next row.
pub data Surroundings {
  size: Size,
  before: Size,
  own: Size,
  next_size: Size,
  after_next: Size,
  last_size: Size,
  last_reserved: Size = 0,  // The part of the tail that's reserved for the last row.
  tail: Size,
  free: Size,  // In the whole workspace.
} where before + own + after_next <= free and tail <= free

pub type Choice =
  | stay
  // The row slides toward the start by `down` slots, and the next row toward the end by `up`.
  | borrow(down: Size, up: Size)
  // The row moves to the end, and leaves `gap` slots of slack to the row that was last.
  | to_end(gap: Size)
  // Every row is packed toward the start. Those that have been growing share `spare` slots as
  // slack.
  | compress(spare: Size)
  | refuse

// Returns the cheapest kind of move that gives the row room for `extra` more entries.
pub fn choose(around: Surroundings, extra: Size) -> Choice {
  spec fits_nearby = extra <= around.before + around.own + around.after_next
  spec fits_at_end = around.size + extra <= around.tail

  claim (result is :stay) == (extra <= around.own)
  claim (result is :borrow(_, _)) == (extra > around.own and fits_nearby)
  claim (result is :to_end(_)) == (not fits_nearby and fits_at_end)
  claim (result is :compress(_)) == (not fits_nearby and not fits_at_end and extra <= around.free)
  claim (result is :refuse) == (extra > around.free)

  // No choice leaves the row short, or hands out a slot that isn't free.
  claim match result {
    :stay | :refuse => true
    :borrow(down, up) =>
      down <= around.before and up <= around.after_next and extra <= around.own + down + up
    :to_end(gap) => gap + around.size + extra <= around.tail
    :compress(spare) => extra + spare <= around.free
  }

  claim never panics

  if extra <= around.own { return :stay }
  if extra > around.free { return :refuse }

  shortfall = extra - around.own
  if shortfall <= around.before + around.after_next { return plan_borrowing(around, shortfall) }

  // New rows may take the slots right after a row at the end. So the gap is for the row that moves
  // too, and has to be worth its copying.
  surplus = around.tail - around.size - extra
  if surplus >= 0 {
    gap = headroom(max(around.size, around.last_size), surplus)
    return :to_end(max(gap, min(around.last_reserved, surplus)))
  }

  // The other half goes to the end, for new rows and for those that start growing later.
  :compress((around.free - extra) / 2)
}

// Whether new entries that are among a row's first `head` shift fewer of its entries if the row
// grows at its front. Those may shift twice, down to make the room and up again to open the gaps.
pub fn is_near_front(head: Size, size: Size) -> Bool { 2 * head < size - head }

// Slides just one row if that's enough. If either would do, it's the one that copies less for each
// slot that's gained. Picking the shorter row instead would let it slide for one slot, again and
// again, beside a neighbor with plenty to lend.
fn plan_borrowing(around: Surroundings, shortfall: Size) -> Choice {
  require shortfall <= around.before + around.after_next

  longer = max(around.size, around.next_size)
  down = loan(around.before, shortfall, around.size)
  up = loan(around.after_next, shortfall, longer)

  if down > 0 and i128(around.size) * up <= i128(around.next_size) * down {
    :borrow(down, 0)
  } else if up > 0 {
    :borrow(0, up)
  } else {
    :borrow(around.before, loan(around.after_next, shortfall - around.before, longer))
  }
}

// What to take from a lender's slack, or 0 if it can't cover the shortfall.
fn loan(slack: Size, shortfall: Size, size: Size) -> Size {
  if shortfall <= slack { shortfall + headroom(size, slack - shortfall) } else { 0 }
}

// The slack that a compression leaves to a row, out of `spare` slots for rows that hold `total`
// entries. If they were left none, each would go to the end for its very next entry, and with
// little free space that would soon force another compression.
pub fn share(size: Size, total: Size, spare: Size) -> Size {
  require size <= total

  // So the shares can't add up to more than `spare`.
  claim result * total <= spare * size

  if size == 0 { return 0 }
  min(wanted_slack(size), Size(i128(spare) * size / total))
}

// Short rows are the ones that grow fastest for their size, so they get at least this much.
const min_headroom = 4

// The slack that's worth having after `size` entries are copied. It's in proportion to that work,
// so that the copying is paid for by the entries that fit before the next move.
fn wanted_slack(size: Size) -> Size { size / 2 + min_headroom }

// The slack to take beyond what's needed now. It's at most half of the surplus, or two growing
// neighbors would keep taking it all from each other.
pub fn headroom(size: Size, surplus: Size) -> Size { min(wanted_slack(size), surplus / 2) }
