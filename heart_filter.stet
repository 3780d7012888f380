// Clears mains hum and baseline wander from a racehorse's heart trace.

pub module
