import ./helpers { Function, Target, judged, names, verdicts_from }
import ./signature_cache { SignatureCache }

fn blame(stack: Str, verdicts: Verdicts) -> (Text, Status) {
  signature = signature_of(names(stack), verdicts)
  (title_of(signature), status_of(signature, verdicts))
}

test "the top function is in doubt until it's judged" {
  expect blame("free load main", judged()) == ("free", :doubtful)
  expect blame("free load main", judged(culprits: "load")) == ("free", :doubtful)
  expect blame("free load main", judged(culprits: "free")) == ("free", :settled)
}

test "a bystander passes the blame to its caller" {
  expect blame("abort free load main", judged(bystanders: "abort free")) == ("load", :doubtful)
}

test "a function that needs its caller is joined to the next that isn't a bystander" {
  verdicts = judged(culprits: "load", bystanders: "thunk", with_callers: "index first")
  expect blame("index thunk load main", verdicts) == ("index ← load", :settled)
  expect blame("index first draw main", verdicts) == ("index ← first ← draw", :doubtful)
}

test "one that has no caller left stands alone" {
  expect blame("index main", judged(bystanders: "main", with_callers: "index"))
    == ("index", :settled)
}

test "the depth of a recursion makes no difference" {
  stack = each("walk visit load", "walk walk visit walk visit load")
  expect blame(stack, judged(with_callers: "walk visit")) == ("walk ← visit ← load", :doubtful)
}

test "a function that recurs keeps its first place" {
  expect blame("walk visit walk load", judged(with_callers: "walk visit"))
    == ("walk ← visit ← load", :doubtful)
  expect blame("visit walk visit", judged(with_callers: "walk visit")) == ("visit ← walk", :settled)
}

test "a stack of bystanders blames nobody, and so does an empty one" {
  expect blame(each("abort main", ""), judged(bystanders: "abort main"))
    == ("Only bystanders", :unblamed)
}

test "a verdict can be changed or withdrawn" {
  verdicts = judged(culprits: "load", bystanders: "free")
  expect with_verdict(verdicts, :function("load"), :bystander) == judged(bystanders: "load free")
  expect with_verdict(verdicts, :function("load"), none) == judged(bystanders: "free")
}

test "a function goes by its own verdict, or else by the longest family that it matches" {
  verdicts =
    judged(culprits: "sys.list.end", bystanders: "sys.* sys.list.a*", with_callers: "sys.list.*")
  expect names("sys.free sys.list.size sys.list.at sys.list.end").map(it => verdicts.get(it))
    == [:bystander, :with_caller, :bystander, :culprit]
  expect verdicts.get("sys.") == :bystander
  expect verdicts.get(each("sys", "system", "SYS.free", " sys.free", "app.sys.free", "")) is none
}

test "culprits in one family are settled, and stay apart" {
  verdicts = judged(culprits: "app.*", bystanders: "sys.*")
  expect blame("sys.free app.feed main", verdicts) == ("app.feed", :settled)
  expect blame("sys.free app.chat main", verdicts) == ("app.chat", :settled)
}

// The model hands each family's verdict out, shortest first, and the functions' own last of all.
test "a family's verdict acts as if each of its functions had been given it" (
  stack: List<Function>,
  rulings: List<(Target, Verdict)>,
) {
  verdicts = verdicts_from(rulings)
  var handed_out = Verdicts {}
  for text in verdicts.families.keys().sorted_by(it => it.size) {
    for function in Function.all {
      if function.name.starts_with(text) {
        handed_out.functions[function.name] = verdicts.families[text]
      }
    }
  }

  for name, verdict in verdicts.functions { handed_out.functions[name] = verdict }
  words = stack.map(it => Text(it.name)).join(" ")
  expect blame(words, verdicts) == blame(words, handed_out)
  var cache = SignatureCache(verdicts)
  for _ in 0..2 {
    expect cache.signature_of(names(words)) == signature_of(names(words), handed_out)
  }

  expect blame(words, without_idle_culprits(verdicts)).0 == blame(words, handed_out).0
}
