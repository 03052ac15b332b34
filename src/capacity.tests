// The table of 5 has 49 entries.
expect could_fit(5, 49 * 40) and not could_fit(5, 49 * 40 - 1)
expect could_fit(30, 4 << 30)
expect not could_fit(32_767, u64.max_value())
