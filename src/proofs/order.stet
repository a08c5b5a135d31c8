part of order

// No more is paid for than was packed.
proof fn goods_are_packed(items: [Packed]) {
  claim every line: Size {
    units_in(goods_for(items, :credit) + goods_for(items, :refund), line)
      <= units_packed(items, line)
  }

  if items.size > 0 { goods_are_packed(items[..items.size - 1]) }
}

proof fn shipments_add_up(shipments: [Shipment]) {
  claim every line: Size {
    units_packed(shipments.flat_map(shipment => shipment.items), line)
      == units_shipped(shipments, line)
  }

  if shipments.size > 0 { shipments_add_up(shipments[..shipments.size - 1]) }
}

proof fn same_items_same_goods(items: [Item], one: [Packed], other: [Packed]) {
  require are_packed_as(items, one), are_packed_as(items, other)

  claim every remedy: Remedy { goods_for(one, remedy) == goods_for(other, remedy) }

  spec last = items.size - 1
  if last >= 0 {
    same_items_same_goods(items[..last], one[..last], other[..last])
  }
}
