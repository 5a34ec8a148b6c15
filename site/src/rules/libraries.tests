import ./fixtures { shelf, track }

test "a song's versions are found together" {
  expect shelf().versions(track("Tide", "Bo").song()).map(it => it.id) == [2, 3]
}

test "a version that it already has isn't added again, and an id is never reused" {
  var library = shelf()
  expect library.add_new([Track { ..track("tide", "BO"), version: "live" }]).added.is_empty()
  library.clear()
  expect library.add(track("New", "Cy")).id == 4
}

test "a saved library whose tracks share an id, or have the next one, isn't read" {
  saved = json.encode(shelf())
  expect json.try_decode<Library>(saved) == shelf()
  expect json.try_decode<Library>(saved.replace(`"id":2`, `"id":1`)) is none
  expect json.try_decode<Library>(saved.replace(`"next_id":4`, `"next_id":3`)) is none
}

// This is more than a browser could keep, so that comparing every pair is far over the limit.
test "an import doesn't search the whole library for each row" {
  set_time_limit(30s)

  song = track("Tide", "Ann")
  rows = List.filled_by(150_000, i => Track { ..song, title: fixtures.name("{i.zero_pad(6)}") })
  var library = Library()
  expect library.add_new(rows).added.size == rows.size
  expect library.add_new(rows) == Import {}
}
