// Which loops are refused depends on these to the last bit.
expect link_factor == 1.0 + 1e-9
expect max_load == 0.999_999_999_5
expect sustaining_units == (1 << 60) + 768_614_336
