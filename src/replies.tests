fn expect_plain_text(reply: Reply) {
  var out = List<u8>()
  print([reply, reply], [], [], edit out)
  expect out == "{describe(reply, [], [])}\n".repeat(2).bytes
}

test "a change's line is the same from the table" {
  expect_plain_text(:changed(each(Effect.all), u32(each(0, 1)), u32(each(0..12))))
}

test "a count's line is the same from its parts" (plan: Plan, count: u32, work: u32) {
  expect_plain_text(:counted(plan, count, work))
}
