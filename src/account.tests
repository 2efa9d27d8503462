test "each run's time goes with its fate, even what's charged after that's known" {
  var account = Account.new(2)
  account.begin_run(1m)
  account.charge(11m)
  account.settle(:saved)
  account.charge(12m)

  account.begin_run(13m)
  account.charge(14m)
  account.settle(:crashed)
  account.charge(15m)

  account.begin_run(20m)
  account.charge(23m)
  account.settle(:lost)

  account.begin_run(30m)
  account.charge(35m)
  expect (account.saved, account.crashed, account.lost, account.unsaved) == (22m, 4m, 6m, 10m)
}
