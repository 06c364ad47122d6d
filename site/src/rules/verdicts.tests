import ./helpers { judged, names }

fn blame(stack: Str, verdicts: Verdicts) -> (Text, Status) {
  signature = signature_of(names(stack), verdicts)
  (title_of(signature), status_of(signature, verdicts))
}

test "the top function is in doubt until it's judged" {
  expect blame("free load main", judged()) == ("free", :doubtful)
  expect blame("free load main", judged(culprits: "load")) == ("free", :doubtful)
  expect blame("free load main", judged(culprits: "free")) == ("free", :settled)
}

test "a bystander passes the blame to its caller" {
  expect blame("abort free load main", judged(bystanders: "abort free")) == ("load", :doubtful)
}

test "a function that needs its caller is joined to the next that isn't a bystander" {
  verdicts = judged(culprits: "load", bystanders: "thunk", with_callers: "index first")
  expect blame("index thunk load main", verdicts) == ("index ← load", :settled)
  expect blame("index first draw main", verdicts) == ("index ← first ← draw", :doubtful)
}

test "one that has no caller left stands alone" {
  expect blame("index main", judged(bystanders: "main", with_callers: "index"))
    == ("index", :settled)
}

test "the depth of a recursion makes no difference" {
  stack = each("walk visit load", "walk walk visit walk visit load")
  expect blame(stack, judged(with_callers: "walk visit")) == ("walk ← visit ← load", :doubtful)
}

test "a function that recurs keeps its first place" {
  expect blame("walk visit walk load", judged(with_callers: "walk visit"))
    == ("walk ← visit ← load", :doubtful)
  expect blame("visit walk visit", judged(with_callers: "walk visit")) == ("visit ← walk", :settled)
}

test "a stack of bystanders blames nobody, and so does an empty one" {
  expect blame(each("abort main", ""), judged(bystanders: "abort main"))
    == ("Only bystanders", :unblamed)
}

test "a verdict can be changed or withdrawn" {
  verdicts = judged(culprits: "load", bystanders: "free")
  expect with_verdict(verdicts, "load", :bystander) == judged(bystanders: "load free")
  expect with_verdict(verdicts, "load", none) == judged(bystanders: "free")
}
