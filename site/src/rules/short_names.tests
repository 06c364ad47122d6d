test "a name keeps its class and its method" {
  (function, expected) = each(
    ("main", "main"),
    ("Feed.load(_:)", "Feed.load(_:)"),
    ("Murmur.Feed.load(_:)", "Feed.load"),
    ("com.murmur.Feed.<init>(Feed.kt:12)", "Feed.<init>"),
    ("github.com/murmur/feed.(*Store).Load", "(*Store).Load"),
    ("Murmur.Cache<Swift.String>.evict()", "Cache<Swift.String>.evict"),
    ("Feed.load.cold.1", "load.cold.1"),
    ("...", "..."),
  )
  expect short_name(function, [function]) == expected
}

test "a short name is never the whole name of another function" {
  shown: List<Text> = ["Feed.load", "Murmur.Feed.load"]
  expect shown.map(it => short_name(it, shown)) == shown
}

test "whatever a function is called, its short name is a part of that" (function: Text) {
  name = short_name(function, [function])
  expect function.contains(name) and name.is_empty() == function.is_empty()
}
