import ./samples { assembled, repacked, undeclared }

fn refitted(id: parts.ItemId, part: Item) -> Item { assembled(id, "841451", 40, [part]) }

test "the first item at fault is named, taking an item before its parts" {
  fan = undeclared("fan", "841451", 60)
  twice = refitted("outer", refitted("inner", fan))
  kit = repacked("kit", "841510", 0, [
    assembled("cooler", "841510", 1, [fan, repacked("box", "481910", 0, [twice])]),
    refitted("spare", fan),
  ])

  expect check_items(kit) fails InvalidList {
    flaw: :only_repacking,
    path: "product.parts[0].parts[1].parts[0]",
  }
}
