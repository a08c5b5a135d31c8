part of order

// No more is paid for than was packed.
proof fn goods_are_packed(items: [Packed]) {
  claim every line: Size {
    units_in(goods_for(items, :credit) + goods_for(items, :refund), line)
      <= units_packed(items, line)
  }

  if items.size > 0 { goods_are_packed(items[..items.size - 1]) }
}
