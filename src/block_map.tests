type Small = Int where 0 <= it <= 9
type Length = Int where 1 <= it <= 3
type Step = replace(Small, List<(Small, Length)>) | truncate(Small)

fn blocks_of(runs: [Run]) -> List<Int> {
  runs.flat_map(run => List.filled_by(run.count, index => run.start + index))
}

fn seams_of(blocks: [Int]) -> Int {
  var seams = 0
  for at in 1..blocks.size { seams += Int(blocks[at] != blocks[at - 1] + 1) }
  seams
}

test "it agrees with a list of block numbers" (steps: List<Step>) {
  var map = BlockMap(), model = List<Int>()
  for step in steps {
    match step {
      :replace(pick, pairs) => {
        position = min(pick, model.size)
        fresh = pairs.map(((start, count)) => Run { start, count })
        blocks = blocks_of(fresh)
        end = min(position + blocks.size, model.size)
        var after = copy model[..position]
        after.extend(blocks)
        after.extend(model[end..])

        expect map.seams_added(position, fresh, after.size) == seams_of(after) - seams_of(model)
        expect blocks_of(map.replace(position, fresh)) == model[position..end]
        model = after
      }
      :truncate(pick) => {
        count = min(pick, model.size)
        expect blocks_of(map.truncate(count)) == model.split_off(count)
      }
    }

    expect map.count == model.size and blocks_of(map.all_runs()) == model
    expect model.is_empty() or map.run_count() == seams_of(model) + 1
    for position, block in model { expect map.run_at(position).start == block }
  }
}

test "a seam that a shorter file won't have isn't counted" {
  var map = BlockMap()
  _ = map.replace(0, [Run { start: 10, count: 4 }])
  expect map.seams_added(0, [Run { start: 20, count: 2 }], 4) == 1
  expect map.seams_added(0, [Run { start: 20, count: 2 }], 2) == 0
}
