# Where a petition is strong

A library for a Go service that maps petitions. It steadies the signature rates of small districts,
and finds connected groups of districts whose support chance would rarely produce.
