# backport

Rewrites new bytecode for older order terminals.
