fn run(start: Int, count: Int) -> Run { Run { start, count } }

// The free runs are 0..2, 5..10 and 13..16.
fn with_gaps() -> FreeSpace {
  var space = FreeSpace(run(0, 16))
  expect space.occupy(run(2, 3)) and space.occupy(run(10, 3))
  space
}

test "it prefers the asked-for place, then the tightest fit, then the fewest runs" {
  space = with_gaps()
  expect space.find(2, 5) == [run(5, 2)]
  expect space.find(3, 0) == [run(13, 3)]
  expect space.find(7, none) == [run(5, 5), run(13, 2)]
  expect space.find(11, none) is none
}

type Block = Int where 0 <= it < 24
type Length = Int where 1 <= it <= 8
type Step = occupy(Block, Length) | release(Block) | allocate(Length)

test "it agrees with a list of flags" (steps: List<Step>) {
  var space = FreeSpace(run(0, 24)), is_free = List.filled(24, true)
  for step in steps {
    match step {
      :occupy(start, count) => {
        fits = start + count <= 24 and is_free[start..start + count].all(flag => flag)
        expect space.occupy(run(start, count)) == fits
        if fits { is_free[start..start + count].fill(false) }
      }
      :release(block) => if not is_free[block] {
        space.release(run(block, 1))
        is_free[block] = true
      }
      :allocate(count) => {
        found = space.find(count, none)
        expect (found is none) == (count > is_free.count(flag => flag))
        runs = found else continue
        expect runs.sum(taken => taken.count) == count
        for taken in runs {
          expect is_free[taken.start..taken.end()].all(flag => flag) and space.occupy(taken)
          is_free[taken.start..taken.end()].fill(false)
        }
      }
    }

    expect space.total == is_free.count(flag => flag)

    // Neighbors are always joined, so there's one run for each stretch of free blocks.
    starts = List.filled_by(24, at => is_free[at] and (at == 0 or not is_free[at - 1]))
    expect space.by_start.size == starts.count(flag => flag)
    expect space.by_count.size == space.by_start.size
  }
}

// Its free runs start at 0, 200, 400 and so on.
fn with_runs(counts: [Int]) -> FreeSpace {
  var space = FreeSpace(Run { start: 0, count: 0 })
  for index, count in counts { space.release(Run { start: 200 * index, count }) }
  space
}

fn starts_for(counts: List<Int>, needs: List<Need>) -> List<List<Int>>? {
  (try with_runs(counts).find_each(needs)).map(runs => runs.map(run => run.start))
}

test "needs lie side by side if one run holds them all, and otherwise each is kept whole" {
  expect starts_for([1, 1, 9], [Need { count: 1 }, Need { count: 1 }]) == [[400], [401]]
  expect starts_for([100, 100, 100], List.filled(3, Need { count: 70 })) == [[0], [200], [400]]
}

test "no other need takes the blocks that one prefers" {
  expect starts_for([9], [Need { count: 2 }, Need { count: 3, preferred: 0 }]) == [[3], [0]]
}

test "needs too large to add up are refused" {
  expect starts_for([9], List.filled(3, Need { count: 1 << 62 })) is none
}

type Count = Int where 0 <= it <= 12

test "each need gets free blocks of its own" (counts: List<Count>, wishes: List<(Count, Count)>) {
  var space = with_runs(counts.filter(count => count > 0))
  needs = wishes.map(((count, run)) => Need { count, preferred: 100 * run })
  found = space.find_each(needs)
  expect (found is none) == (needs.sum(need => need.count) > space.total)
  for index, runs in found else [] {
    expect runs.sum(run => run.count) == needs[index].count and space.occupy_all(runs)
  }
}
