# turnorder

Turn order and status effects for a fantasy contest: a library written in Stet, for a Go server to call.
