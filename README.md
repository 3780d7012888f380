# heart_filter
A fixed-point biquad cascade that clears mains hum and baseline wander from a racehorse's heart
trace.
