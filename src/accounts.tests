test "any account reads back as it was saved" (account: Account) {
  expect json.decode_saved<Account>(json.pretty(json.encode(account))) == account
}

test "any forgotten account reads back as it was saved" (account: Account) {
  forgotten = account.forgotten()
  expect json.decode_saved<Account>(json.pretty(json.encode(forgotten))) == forgotten
}
