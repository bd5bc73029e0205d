// Why a walk over a table's rows gives each of a device's tallies once.
part of sources

// Rows give the same parts, whatever order a proof has them in.
proof fn same_parts(rows: Rows, table: Rows, is_kept: pure fn(Key) -> Bool) {
  require every key: Key {
    rows.get(key) == if is_kept(key) { table.get(key) } else { none }
  }

  decreases table.size()

  claim is_permutation(parts_in(rows), parts_where(table, is_kept))

  first = table.entry_list().first() else return
  same_parts(rows.without(first.key), table.without(first.key), is_kept)
  prove every part: Part {
    parts_in(rows).count_of(part) == parts_where(table, is_kept).count_of(part)
  } by {
    taken = Int(is_kept(first.key) and Part.of(first.key, first.value) == part)
    prove parts_in(rows).count_of(part) == parts_in(rows.without(first.key)).count_of(part) + taken
    prove parts_where(table, is_kept).count_of(part)
      == parts_where(table.without(first.key), is_kept).count_of(part) + taken
  }
}

proof fn takes_one_row(rows: Rows, key: Key, counts: Counts) {
  require rows.get(key) == counts

  claim is_permutation(parts_in(rows), [Part.of(key, counts)] + parts_in(rows.without(key)))
}
