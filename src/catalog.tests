fn with_one_file() -> Catalog {
  var catalog = Catalog(Run { start: 10, count: 10 }, max_files: 2)
  fresh: List<Run> = [Run { start: 10, count: 3 }]
  expect catalog.apply(:create("a")) == []
  expect catalog.apply(:update(Update { name: "a", size: 3 * block_size, fresh })) == []
  catalog
}

test "blocks that are replaced, cut off or removed become free" {
  var catalog = with_one_file()
  fresh: List<Run> = [Run { start: 15, count: 1 }]
  expect catalog.apply(:update(Update { name: "a", size: block_size + 1, position: 1, fresh }))
    == [Run { start: 11, count: 1 }, Run { start: 12, count: 1 }]
  expect catalog.space.total == 8

  expect catalog.apply(:remove("a")) == [Run { start: 10, count: 1 }, Run { start: 15, count: 1 }]
  expect catalog.space.total == 10
  expect catalog.file("a") fails :missing
}

test "a new file needs a good name that isn't taken, and a place in the table" {
  var catalog = with_one_file()
  expect catalog.check_can_create("a") fails :exists
  expect catalog.check_can_create("") fails :bad_name
  expect catalog.check_can_create("x".repeat(256)) fails :bad_name
  expect catalog.apply(:create("x".repeat(255))) == []
  expect catalog.check_can_create("c") fails :too_many_files
}

test "a change that makes no sense is rejected" {
  var catalog = with_one_file()
  change = each(
    Change.create("a"),
    :remove("b"),
    :update(Update { name: "b", size: 0 }),
    :update(Update { name: "a", size: 3 * block_size + 1 }),
    :update(Update { name: "a", size: 1, position: 4 }),
    :update(Update { name: "a", size: 1, fresh: [Run { start: 12, count: 1 }] }),
    :update(Update { name: "a", size: 1, fresh: [Run { start: 9, count: 1 }] }),
    :update(Update { name: "a", size: 1, fresh: [Run { start: 19, count: 2 }] }),
    :update(Update { name: "a", size: 1, fresh: [Run { start: 15, count: 0 }] }),
  )

  expect catalog.apply(change) is none
}
