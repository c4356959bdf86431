// A later release has to find what an earlier one moved, so these may never change.
test "ids are spelled as they always were" {
  ann = Owner("ann")
  expect ann.label_id("f/7") == "moved-49915e0d7d4b402e-662f37"
  expect ann.message_id("abc")
    == "moved-49915e0d7d4b402e-ba7816bf8f01cfea414140de5dae2223b00361a396177a9cb410ff61f20015ad"
}

test "a move doesn't own what another one made" {
  expect not Owner("ann").owns(Owner("bo").message_id("abc"))
  expect not Owner("ann").owns(Owner("bo").label_id("f7"))
  expect not Owner("ann").owns("inbox")
}

test "an id that only looks like the move's isn't owned" {
  tag = "49915e0d7d4b402e"
  id: Text = each("", "moved-", "moved-{tag}", "moved-{tag}0-1", "MOVED-{tag}-1", "x-moved-{tag}-1")
  expect not Owner("ann").owns(id)
}

test is_from_a_move {
  Owner("bo").label_id("f7")  => true
  "inbox"                     => false
  "moved-"                    => false
  "moved-from-the-old-firm-1" => false
  "moved-49915e0d7d4b402e"    => false
  "moved-49915e0d7d4b402e0-1" => false
}
