// Where time ends, for rates, delays and runs alike.

// The longest Duration. Arithmetic on Durations stops here, so nothing happens at or after it.
internal const end_of_time = (1 << 60) * 1us
