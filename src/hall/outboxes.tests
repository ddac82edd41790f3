import ../testing/halls { visit }

test "a client that stops reading is cut off, and its outbox stops growing" {
  var hall = empty_hall()
  id = visit(edit hall, List.filled(100, "about"))
  outbox = hall.take_outbox(id)
  expect outbox.is_last and outbox.text.ends_with("You fell too far behind.\n")
  expect outbox.text.size < max_outbox_size + 100
}
