import ./helpers { Crash, crash, reports_from }

const good = `{"id":"1","installation":"ann","release":"4.10.0","stack":["free","main"],"os":"17"}`

test "what's written reads back" (crashes: List<Crash>) {
  expect read(write(reports_from(crashes))) == reports_from(crashes)
}

test "blank lines, Windows line endings, a byte order mark and other fields are allowed" {
  expected = Report { ..crash("ann", "4.10", "free main"), id: "1", error: "" }
  expect read("\u{feff}{good}\r\n\r\n{good}") == [expected, expected]
}

test "a bad line is named by its number in the file" {
  bad = each(
    "not JSON",
    good.replace("4.10.0", "4.x"),
    good.replace(`"4.10.0"`, "4.10"),
    good.replace("ann", " "),
    good.replace("free", ""),
    good.replace("stack", "frames"),
  )
  expect read("{good}\n\n{bad}") fails BadLine { number: 3, .. }
}

test "only a report that matches in every field is a repeat" {
  (known, fresh) = (crash("ann", "4.9", "free"), crash("bo", "4.9", "free"))
  same_id = Report { ..fresh, id: known.id }
  expect new_among([known, fresh, fresh, same_id], [known]) == [fresh, same_id]
}
