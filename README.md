# The Soap Boat Pond

An endless race of paper boats driven by soap, played over TCP with a plain line-by-line client.
