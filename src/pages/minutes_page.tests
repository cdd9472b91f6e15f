import /src/desk { Desk, save }
import /src/samples { quorate_record }

test "the draft follows each change to the record" {
  var desk = Desk(quorate_record([]))
  expect not desk.screen("6").contains("Vote at")
  expect desk.screen("4v4{save}6").contains("Vote at 10:00: 4 for")
  expect not desk.screen("u").contains("Vote at")
}
