// Turn order and status effects for a fantasy contest.
