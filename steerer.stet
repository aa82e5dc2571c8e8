// Decides which time sources to ask and believe, and how to steer a computer's clock. The daemon
// that calls it keeps the sockets and the clock.
