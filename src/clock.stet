// Relates a sensor's clock to the server's. Every time is in whole microseconds.

// A time on the server's monotonic clock.
pub type ServerTime = Int where 0 <= it <= 1 << 53
