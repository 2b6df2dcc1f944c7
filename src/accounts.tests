test "any account reads back as it was saved" (account: Account) {
  expect json.decode_saved<Account>(json.pretty(json.encode(account))) == account
}
