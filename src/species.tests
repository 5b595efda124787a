test "only a species that's listed as ordinary may be shown" {
  catalog =
    Catalog.parse("id,name,status\n1,Quetzal,ordinary\n2,\"Macaw, Great Green\",sensitive\n")
  expect catalog.has(1) and catalog.may_show(1)
  expect catalog.has(2) and not catalog.may_show(2)
  expect not catalog.has(3) and not catalog.may_show(3)
}

test "a file that leaves a species' status in doubt is refused" {
  expect Catalog.parse("id,status\n2,sensitive\n2,ordinary\n") fails ListedTwice { species: 2 }
  expect Catalog.parse(each("id,status\n2,sensitve\n", "id,status\n2,\n", "id\n2\n", "")) fails _
}
