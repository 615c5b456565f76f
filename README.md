# fillrows

This package solves the large systems of equations that come from analyzing a structure, whose rows
are mostly zeros. You assemble the stiffness matrix a member at a time, give the loads, and get back
the displacements. Eliminating one unknown adds entries to other rows, which are called fill. So the
rows are kept in one workspace, where each can grow with little copying, and a solve reports how
large a workspace it needed. You can also use the workspace by itself, for an elimination of your
own.

How the rows are stored is proved. That a solve's answers are right is only tested.
[A later section](#whats-proved-and-whats-only-tested) has the details.

## Which way to solve

- For a stiffness matrix, which is symmetric and positive definite, make a `Plan` and solve by it. A
  plan chooses an order for the unknowns that keeps the fill small, and says beforehand what room
  they'll take. It can be used again as the members are resized.
- For any other square matrix, call `elimination.solve`. It takes the unknowns as you've numbered
  them, so its speed depends on your numbering.

## A first structure

Add the package to your project with `stet add DIR you/fillrows`, where DIR is this folder. Put this
program in src/main.stet, and run it with `stet run`.

```stet
import you/fillrows { Column, SparseRow, Workspace }
import you/fillrows/elimination
import you/fillrows/planning { Plan }

fn add_spring(edit workspace: Workspace, left: Column, right: Column, stiffness: F64) {
  workspace.add_scaled(left, stiffness, SparseRow.new([left, right], [1.0, -1.0]))
  workspace.add_scaled(right, stiffness, SparseRow.new([left, right], [-1.0, 1.0]))
}

// Three springs in a line hold joints 0, 1 and 2 to a wall, and a force of 100 pulls on joint 2.
//
//   wall --400-- 0 --200-- 1 --100-- 2 -->
fn main() {
  // A joint's row will have an entry for itself, and one for each joint that it's tied to.
  lengths = [2, 3, 2]
  var workspace = Workspace.new(lengths.sum())
  for length in lengths { _ = workspace.add_row(SparseRow.empty(), expected_length: length) }

  workspace.set(0, 0, 400.0)  // The spring to the wall.
  add_spring(edit workspace, 0, 1, 200.0)
  add_spring(edit workspace, 1, 2, 100.0)
  matrix = List.filled_by(lengths.size, row => workspace.finish(row))
  loads = [0.0, 0.0, 100.0]

  solution = Plan.new(matrix).solve(matrix, loads)
  Console.print(solution.unknowns.map(x => x.to_fixed(2)).join(" "))  // 0.25 0.75 1.75

  // This is the way for a matrix that isn't symmetric.
  unplanned = elimination.solve(matrix, loads)
  Console.print(unplanned.unknowns.map(x => x.to_fixed(2)).join(" "))  // 0.25 0.75 1.75
}
```

A matrix is a list of `SparseRow`s, each of which has its columns in rising order and a value for
each. Rows, columns and unknowns count from 0. A solve that can't give an answer fails with a
`Problem`, which says why.

Both ways of solving also take a capacity, in entries, and a tolerance for small pivots. Leave out
the capacity, and the solve enlarges its workspace as it goes. The solution's `report.needed` is the
smallest capacity that works, and `report.finished_entries` is the size of the triangular factor,
which is kept outside the workspace.

## Assembling a matrix

If you know how long a row will get, say so as you add it, as the example does. That many slots are
reserved for it, counting the entries that it starts with. Later rows begin beyond that reservation,
and the row fills where it lies.

In a new workspace with slots for every row's length, nothing is moved, in whatever order the
entries come. bench/assembly.stet adds the shuffled members of a frame of 60,600 unknowns to just
enough slots. That takes 0.1 s with the lengths. Without them it takes 0.8 s, and copies 45 million
entries.

The length is only an estimate, and a row may stay shorter or grow longer. Its reservation shows as
slack in `layout()`, isn't counted in `used` or `peak`, and never gets a call refused. A row gets as
much as there is at the end, a neighbor that runs short may borrow it, and a compression takes it
all back. If estimates that are far too high keep forcing compressions, they're ignored for a while
(see NOTES.md).

## Solving by a plan

Solving by a plan takes every pivot on the diagonal, so it takes the same time in any units.

```stet
import you/fillrows { SparseRow }
import you/fillrows/planning { Plan }

// Springs tie unknown 0 to each of the others, and each of those to the ground.
fn springs(stiffness: F64) -> List<SparseRow> {
  [
    SparseRow.new([0, 1, 2], [3.0 * stiffness, -stiffness, -stiffness]),
    SparseRow.new([0, 1], [-stiffness, 2.0 * stiffness]),
    SparseRow.new([0, 2], [-stiffness, 2.0 * stiffness]),
  ]
}

fn main() {
  plan = Plan.new(springs(1.0))
  Console.print("{plan.order()} {plan.factor_size()} {plan.capacity()}")  // [2, 0, 1] 5 8

  // One plan serves as the members are resized. The unknowns come back in your numbering.
  for stiffness in [1.0, 2.0] {
    solution = plan.solve(springs(stiffness), [-2.0, 3.0, 5.0], plan.capacity())
    Console.print("{solution.unknowns}")  // [1, 2, 3], and then [0.5, 1, 1.5]
  }
}
```

| Call | What it does |
|-|-|
| `Plan.new(matrix)` | Chooses the order, by approximate minimum degree. It keeps your numbering unless that would give a larger factor. |
| `Plan.with_order(matrix, order)` | Uses your order. It fails with `:invalid_order` unless that names each unknown exactly once. |
| `plan.order()` | The unknowns, with the first to be eliminated first. |
| `plan.factor_size()` | The exact size of the triangular factor, for the whole pattern with no zeros. |
| `plan.capacity()` | A capacity to work in, at least a quarter over `needed`. For the structures below, it's at most a third over. |
| `plan.solve(matrix, right_side, capacity, tolerance)` | Solves by the plan. The last two arguments are optional. |

A plan goes only by where entries are stored. Its pattern is those places, their mirror images and
the whole diagonal, and it fits any matrix of its size that stores nothing outside them. So members
can be resized or removed, but a new one may need a new plan.

`plan.solve` makes the checks that `elimination.solve` does (see below). Then it refuses these, in
this order and ahead of any lack of room. Every failure names rows and columns in your numbering.
1. `:other_size`: the matrix isn't of the plan's size.
2. `:outside_pattern(row)`: this is the lowest row with an entry outside the pattern, even a zero.
3. `:not_symmetric(i, j)`: this is the lowest pair whose entries differ by more than
   `1e-10 * sqrt(|a(i, i)|) * sqrt(|a(j, j)|)`. A missing entry counts as 0.

As it eliminates, a small or missing pivot fails with `:singular(unknown)`, by the rule under "When
a matrix is refused". A negative pivot that passes that rule fails with `:unstable(unknown)`.

These are from bench/plans.stet, on four cores:

| Structure | Unknowns | Factor | The plan's capacity | `needed` | To plan and solve |
|-|-:|-:|-:|-:|-:|
| A hub that's tied to all the others | 200,000 | 399,999 | 749,997 | 599,998 | 0.1 s |
| A plane frame, with its joints shuffled | 60,600 | 4,262,421 | 1,032,758 | 785,757 | 0.3 s |
| A mesh, with its unknowns shuffled | 180,000 | 22,298,912 | 5,427,628 | 4,153,401 | 2 s |
| That mesh, numbered by nested dissection | 180,000 | 14,778,180 | 4,286,878 | 3,333,313 | 0.9 s |

A planned solve also holds a renumbered copy of the matrix, outside the workspace. A shuffled mesh
of two million unknowns took 15 s to plan and 30 s to solve, in 6 GB. Nested dissection gives a
regular mesh a smaller factor than minimum degree does, so keep that numbering if you have it.

A hub is an unknown that's tied to very many others. An order that the plan finds is quick with
hubs: a million unknowns, in a chain that hangs from one, are solved in under a second. In your own
order, a hub can take time that grows with the square of its ties. That's when many of its neighbors
are each eliminated long before an unknown that they're tied to and the hub isn't, as when all the
hangers come ahead of the chain. Each then adds an entry far along the hub's row, which shifts or
copies that row. The order is yours without a plan, with `Plan.with_order`, and when `Plan.new`
keeps your numbering because it found no smaller factor. So put each hanger just before the joint
that it holds.

## Solving without a plan

`elimination.solve(matrix, right_side, capacity, tolerance)` takes the unknowns in the order that
they're numbered, and chooses a pivot for each. It fails with `:right_side_size` unless there's one
load for each row, with `:not_square(row)` if a row has a column past the last unknown, and with
`:not_finite(row)` if an equation has an infinity or a NaN. It fails with `:overflow` if a number
grows too large, and with `:workspace_too_small(at_least)` if it runs out of the capacity that you
gave.

A column's pivot is the entry with the highest score among the unfinished rows. The score is
`|entry| / sqrt(largest)`, where the entry is as elimination has left it, and `largest` is the
largest magnitude in its row of the matrix as you gave it. The root and the quotient are each
rounded to an F64, and a zero scores 0. A tie goes to the larger magnitude, and then to the earlier
row.

So you can impose a movement by a huge number on its unknown's diagonal, with that number times the
movement as its load. That row scores low until its own column comes, and spoils no other unknown.

The rule's limit is that it still depends on units. The huge number has to be so large that its
row's other entries score below the proper pivots, as 1e20 is for a steel frame in meters or
millimeters. If it isn't, digits are lost with no warning: the rows (1, -1e17) and (-1e17, 1e50),
with the right side (0, 1e50), give 2.1e17 for 1e17.

## When a matrix is refused

A structure that lacks a support has a singular matrix, but rounding seldom leaves it a pivot of
exactly zero. So either way of solving fails with `:singular(column)` if a pivot's magnitude is at
most the tolerance times its scale. The scale is the smaller of two numbers from the matrix as you
gave it: the largest magnitude in the pivot's column, and the largest in its row. The right side
plays no part.

The tolerance is 1e-10 unless you give another, as in `solve(matrix, right_side, tolerance: 1e-8)`.
It may be from 0 up to, but not including, 1, and anything else fails with `:invalid_tolerance`.
With 0, only a zero pivot is refused.

No rule can always tell, and this one can err either way:
- A structure that's free to turn can still get through, with meaningless displacements. A frame of
  100 bays and 200 storeys on one pin does. So do some smaller ones, such as 18 bays and 31 storeys
  in millimeters, or 1 bay and 31 storeys by a plan.
- A structure with no support at all can get an answer if one spring is millions of times another.
  Two springs in a line, of 1e6 and 0.3, move by 2e10 under a load of 1, with or without a plan.
- A sound structure whose stiffnesses differ by some ten orders of magnitude can be refused.
- A plan can refuse a sound cantilever of 1,500 equal elements, which a tolerance of 0 solves.

## Using the workspace by itself

```stet
import you/fillrows { SparseRow, Workspace }

// Takes one step of elimination by hand.
fn main() {
  var workspace = Workspace.new(8)
  pivot = workspace.add_row(SparseRow.new([0, 2], [2.0, 1.0]))
  row = workspace.add_row(SparseRow.new([0, 1], [1.0, 3.0]))
  workspace.add_scaled(row, -0.5, workspace.finish(pivot))
  _ = workspace.remove(row, 0)
  Console.print("{workspace.columns(row)} {workspace.values(row)}")  // [1, 2] [3, -0.5]
}
```

| Call on a `Workspace` | What it does |
|-|-|
| `add_row(entries, expected_length)` | Stores a row and returns its number, counting from 0. The expected length is optional. |
| `columns(row)`, `values(row)`, `get(row, column)` | Read a row where it lies. Its values can be edited there. |
| `set(row, column, value)`, `remove(row, column)` | Change one entry. |
| `add_scaled(row, factor, entries)` | Adds a multiple of another row, with its fill. |
| `finish(row)` | Takes a row out, and returns its entries. |
| `enlarge(capacity)` | Adds slots. A `Full` failure says what capacity the refused call needs. |
| `used`, `peak`, `stats`, `layout()` | The entries now and at most, the moves and copies so far, and where each row is. |

Columns are u32s and values are F64s, so a slot takes 12 bytes. Naming a row that's finished or was
never added panics, and `has_row(row)` tests for that. A finished row keeps about 40 bytes for as
long as its workspace lasts, so 20 million rows that pass through even a tiny one take 800 MB.

### How a row grows

Each row's columns and values lie in one run of slots, and the rows are linked in storage order. The
free slots right after a row are its slack. A growing row takes the first of these that gives it
room:

1. It uses its own slack, which moves no other row. If the new entries are all in its first third,
   it prefers free slots just before it, so that the rest of the row needn't shift.
2. It borrows the slack of one neighbor or both, which slides it or the next row along.
3. It moves to the end.
4. The whole workspace is compressed.

A finished row's space goes to its neighbors, and an empty row gives up its place if it's in the
way. A call is refused only if the entries would outnumber the slots, and then it changes nothing.
Once a long row has run out of slack, new rows begin further on, so that they leave it room to grow.

A new entry also shifts entries within its own row, which `stats.copied` leaves out. So build a long
row in rising order of columns, or in one call. NOTES.md has the ways of growing that stay slow.

demo/main.stet draws the workspace as its rows grow. Run it with `stet run demo/main.stet`.

## How fast it is

Where rows have filled in, a solve takes a panel of up to 32 columns at a time. Each row then grows
once and is updated once for the whole panel, where it lies in the workspace, and a large panel's
rows are shared among the cores. Where rows are short or scattered, it takes single columns. Every
entry gets the same sums in the same order either way, so the unknowns are the same to the last bit,
on any number of cores.

bench/load.stet assembles two structures, and solves each twice without a plan. That takes about 3 s
and 260 MB on four shared cores with AVX-512, and 3.7 s on one. These times vary by a fifth from run
to run.

| Structure | Unknowns | To assemble | To solve |
|-|-:|-:|-:|
| A plane frame, numbered by storeys | 60,600 | 0.04 s | 0.55 s |
| A mesh, numbered by nested dissection | 180,000 | 0.17 s | 0.8 s |

Most of the memory is the triangular factor, at about 8 bytes an entry. A mesh of a million
unknowns, numbered by nested dissection, took 4 s and 0.9 GB.

Without a plan, leaving out zeros can make a solve slower, even though the factor is smaller. A
banded mesh whose nodes each have two unknowns that don't affect each other took three times as long
that way.

If a call runs out of room or overflows after it has used a panel, it may start again by single
columns to find just where. So a failure that's one slot short can take several times as long as a
solve. A call that succeeds never starts again, and a reversed load takes the same time, since -0 in
the right side counts as 0.

## How much room to give it

A quarter more than is needed keeps the copying low. These are from bench/main.stet, with the
arguments `300 1`: a mesh of 90,000 unknowns. Copies are the entries in rows that moved. At any of
these capacities, the band takes about 0.75 s and the dissected mesh 0.2 s.

| Capacity, against `needed` | Banded: copies per fill entry | Nested dissection: copies per fill entry |
|-|-:|-:|
| 200% | 0.07 | 0.8 |
| 125% | 0.15 | 1.2 |
| 105% | 0.3 | 2.5 |
| 100% | 0.7 | 4.8 |

Other structures can be much slower to solve in just `needed`. A tall tower took over ten times as
long.

## What's proved, and what's only tested

What's proved is how rows are stored, and how a plan numbers the unknowns. That a solve's answers
are right is only tested, and so are its speed and how much it copies. The proofs are about calls
that return: that a valid call ends, and doesn't panic, is only tested too.

These are proved of every workspace, including the one that a solve uses:
- Rows never overlap, each is always in column order, and `used` is the number of their entries.
- A borrow, a move to the end and a compression keep every row's entries to the last bit, and leave
  the growing row the slots that it needs.
- `add_row`, `set`, `add_scaled`, `remove` and `finish` do just what they say to their own row, and
  change no entry of another. `get` returns what's stored, and `enlarge` changes no entry.
- A call is refused exactly when the entries would outnumber the slots, and then nothing changes.
- Rows are numbered from 0, and no number is skipped or used twice. Only `enlarge` changes the
  capacity.
- If a row has enough free slots right after it, no other row moves. It keeps its start too, unless
  all of its new entries are in its first third, when it may grow at its front instead.
- If a row has enough free slots with those of its neighbors, it doesn't go to the end.
- If it has those, or would fit at the end, there's no compression, and no entries move but its own
  and its next neighbor's.
- If a new row's entries fit in the workspace's last slots, `add_row` leaves `stats` as they are,
  and takes no other row's place or reservation before those slots.
- Removing an entry or finishing a row moves no other row.
- All of that holds whatever the expected lengths are, so they change no row's entries or number.

In those rules, a slot is free if it holds no entry, and an empty row doesn't count as a neighbor.
An empty row may also lose its place, and then its next entries go at the end, like a new row's.
When that happens is only tested (see NOTES.md).

These are proved of an assembly, where a new workspace has slots for every row's expected length,
and you only add rows and fill them up to those lengths, by `set` and `add_scaled`:
- Each row begins just where the reservation of the one before it ends.
- No row moves or loses its place, and `stats` stays at 0, in whatever order the entries come. A new
  entry still shifts the later ones in its own row.

These are proved of plans:
- A plan's order names each unknown exactly once. Your own order is accepted exactly when it does so
  and the matrix is square, and is then used as it is.
- `Plan.new` accepts every square matrix, and no other. It keeps your numbering unless its own order
  has a smaller `factor_size()`. That those sizes are right is only tested.
- The pattern is just the stored places, their mirror images and the diagonal. A matrix of another
  size, or with an entry outside the pattern, is never solved. That one which fits is accepted is
  only tested.
- A planned solve uses your capacity, and puts your matrix and right side in the plan's order
  without changing a bit. Each unknown comes back under your own number. That it uses your
  tolerance, and takes its pivots on the diagonal, is only tested.

These are also proved:
- A `SparseRow` has one value for each column, and its columns rise. Any such lists are accepted.
- Given the free slots around a row, the choice among the four moves follows the list under "How a
  row grows" exactly. That a row does grow at its front when it may is only tested.
- When a panel adds columns to a row, it finds just those that the row lacks, and opening gaps for
  them keeps each value with its column. That the panel gives these two steps the right columns and
  the right row is only tested.

These are checked on every call, which panics if one is false:
- That the order which `Plan.new` finds names each unknown exactly once. The proof rests on this
  check, and not on the search being right.
- That the columns which a panel adds to a row fit between the row's own. The proof of column order
  rests on this check.
- Indexes, overflow, and the order of a row's columns when `finish` returns it.

These are only tested:
- The limits on copying, including while short rows come and go (tests/copying.tests), and on the
  time for long rows and for many empty ones (tests/work.tests, fillrows.tests and blocked.tests).
- What else becomes of a row's reservation outside such an assembly, as when a row outgrows its own
  or the lengths don't fit (tests/expected_lengths.tests and model.tests). test/assembly.sh checks
  the large frame's moves, entries and time.
- The counts in `stats`, `peak`, `layout()`, the numbers in a `Full`, and how a compression shares
  out slack. model.tests compares these, and the rules above, with a plain model after each call. It
  makes elimination's calls too, with long rows and the largest columns.
- Elimination and its report, including the values that a panel writes into rows where they lie.
  They're compared with a dense version, and bit for bit with a plain sparse one (stepwise.tests),
  including each failure. On real threads, test/load.sh checks the two large structures, and
  test/threads.stet checks overflow, -0, a refused pivot and too little room. test/reversal.sh
  times a large frame under a load and its reverse.
- Which pivots are chosen, and that an imposed movement spoils no other unknown.
  tests/scored_pivots.tests tries the scores and the ties, and tests/imposed_movements.tests moves
  generated frames and plates whose answers are known.
- Which pivots are refused. Both plain versions have the rule, tests/refusals.tests tries its edges,
  and tests/supports.tests checks that frames and generated networks of springs are refused just
  when they lack a support.
- That a plan's factor is exact and its capacity is enough. tests/plans.tests compares them with a
  plain elimination of the pattern, and tests/planned_solves.tests solves in just that capacity.
- That the chosen order has little fill, ignores the values and is quick to find, even with hubs.
- That a solve is quick, and copies little, in a plan's own order and capacity.
  tests/planned_work.tests generates hubs and strips, and test/plans.sh times large ones.
- A planned solve's elimination, the test for symmetry, the order of its refusals and the numbers in
  them. It's compared bit for bit with stepwise.tests, at several capacities. test/plans.sh checks
  the large structures' answers, failures, sizes and times, on all the cores and on one.

## Working on the package

`stet test` runs the tests. A change has to pass `stet prove --thorough`, and then
`stet test --thorough --scripts`. NOTES.md lists the rules that have to hold, and the details
that this page leaves out.

| Place | What belongs there |
|-|-|
| The top | The package's modules. Callers import fillrows.stet, elimination.stet and planning.stet. Where rows begin is decided in spacing.stet, how they move in placement.stet, and which pivots are taken in pivot_rule.stet. |
| .tests files at the top | A module's own tests, under its name, and any others that need private names. stepwise.tests is the plain elimination, comparisons.tests compares solves with it, and model.tests is the plain workspace. |
| tests/ | The other tests, in a file for each subject. No file imports them. |
| test/ | Scripts that check an optimized build, on real threads and against the clock. `--scripts` runs each of them. |
| bench/ | Programs that time large inputs. The scripts in test/ run all but main.stet. |
| fixtures/ | The structures, matrices and helpers that tests, scripts and benchmarks share. |
| proofs/ | Lemmas and terms that only proofs use. proofs/found/ has the proofs that Stet saved. |
| demo/ | A program that shows the workspace to a new user. |

The spec functions, and the plain versions in stepwise.tests, tests/dense.tests and model.tests,
state the rules for themselves. Don't merge them with the code that they check.
