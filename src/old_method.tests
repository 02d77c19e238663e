import ./samples { changing, charge, rate, wages }

test "the Python function starts a production's ceiling again on each line" {
  lines = [wages("Ann", "Art", 1, 4, 2000), wages("Ann", "Art", 5, 10, 2000)]
  expect ask(lines, [charge(6, :production(7000))]) == [420, 420]
}

test "it starts a weekly ceiling again too" {
  lines = [wages("Ann", "Art", 1, 3, 2000), wages("Ann", "Props", 1, 1, 1000)]
  expect ask(lines, [charge(10, :weekly(1500))]) == [450, 100]
}

test "it takes a yearly ceiling for a production one" {
  expect ask([wages("Ann", "Art", 40, 70, 2000)], [charge(6, :yearly(7000))]) == [420]
}

test "it charges a rental only where the rates include it" {
  rental = Line { ..wages("Ann", "Art", 1, 2, 100), kind: :rental }
  on_rentals = Charge { ..charge(3, :unlimited), includes_rentals: true }
  expect ask([rental], [charge(10, :unlimited), on_rentals]) == [6]
}

test "it gets each line with the rates in force in that line's first week" {
  lines = [0, 1, 2, 3].map(week => wages("Ann", "Art", week, week + 3, 100))
  expect ask(lines, [changing(none, [rate(3, 20), rate(1, 10)])]) == [0, 40, 40, 80]
  expect ask(lines, [changing(none, [rate(none, 20), rate(0, 10)])]) == [40, 40, 40, 40]
}

test "a failure or an impossible answer is reported" {
  lines = [wages("Ann", "Art", 1, 1, 100)]
  charges = [charge(10, :unlimited)]
  OldMethod.line_charges.answer_next(:failed(glue.LibraryError { message: "KeyError" }))
  expect ask(lines, charges) fails :raised("KeyError")
  OldMethod.line_charges.answer_next(:malformed)
  expect ask(lines, charges) fails :no_answer
  OldMethod.line_charges.answer_next(each(:ok([]), :ok([10, 10]), :ok([100.01])))
  expect ask(lines, charges) fails :impossible_answer
}
