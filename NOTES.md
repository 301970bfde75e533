# Notes

## Open questions
- **Who may send a request?** The spec names no keys, so the server believes every datagram. Anyone who can reach the port can speak for any sensor. It should listen only on the greenhouse's own network.
- **Should the readings be kept?** The spec only uses them to choose an interval. So the server saves each sensor's latest one, logs them all, and has no history to ask for.

## Rules that must always hold
1. No two sensors are planned onto the radio at the same time.
2. A sensor is never told to sleep for more ticks than its timer can hold.
3. A sensor that sleeps for the count it was given wakes in its own slot, if its timer runs as it has been.
4. A missed wakeup or a reboot is never learned as clock drift.
5. A retried request keeps its original wakeup slot, even if the server has restarted since.
