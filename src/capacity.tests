// The table of 5 has 49 entries.
expect could_fit(5, :one_table, 49 * 64) and not could_fit(5, :one_table, 49 * 64 - 1)
expect could_fit(5, :both_tables, 49 * 112) and not could_fit(5, :both_tables, 49 * 112 - 1)
expect could_fit(30, :one_table, 4 << 30)
expect not could_fit(32_767, :one_table, u64.max_value())

// These are the peaks that were measured for 28, which takes too long to run in a test.
expect could_fit(28, :one_table, 994 << 20) and could_fit(28, :both_tables, 1690 << 20)

// A row or a column of 5 has 7 entries.
expect could_fit(5, :row, 7 * 320) and not could_fit(5, :row, 7 * 320 - 1)
expect could_fit(5, :column, 7 * 256) and not could_fit(5, :column, 7 * 256 - 1)

// These are the peaks that were measured for the row and the column that have the one part 70.
expect could_fit(70, :row, 1607 << 20) and could_fit(70, :column, 1180 << 20)
