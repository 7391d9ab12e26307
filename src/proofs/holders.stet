// Why no row belongs to two holders, or to none.
part of holders

proof fn keys_partition_rows(keys: [Text], holders: [List<Int>], holdings: [Holding]) {
  require keys.size == holders.size, keys.all_distinct(key => key)
  require every holding in holdings { keys.has(unicode.name_key(holding.holder)) }
  require every i, rows in holders { rows == rows_of(keys[i], holdings, holdings.size) }
  claim is_partition(holders, holdings.size)
}

proof fn keys_are_distinct(keys: [Text], holders: [List<Int>], holdings: [Holding]) {
  require keys.size == holders.size, are_rows_by_holder(holders, holdings)
  require every i, rows in holders { keys[i] == unicode.name_key(holdings[rows[0]].holder) }
  claim keys.all_distinct(key => key)
  claim every holding in holdings { keys.has(unicode.name_key(holding.holder)) }
}
