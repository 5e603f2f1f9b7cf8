# Commercial make-good queue
A TCP server that delivers commercials to broadcast breaks, and finds another break for each one that's missed.
