import ./helpers { crash }

test "a phone that crashes again and again counts once" {
  reports = [crash("ann", "4.9", "a"), crash("bo", "4.9", "a"), crash("ann", "4.10", "b")]
  expect count_installations(reports) == 2
  expect count_installations([]) == 0
}

test "the first release is the oldest, wherever its report comes" {
  reports = [crash("ann", "4.10", "a"), crash("bo", "4.9", "a"), crash("cy", "5.0", "a")]
  expect first_release(reports).name() == "4.9"
}
