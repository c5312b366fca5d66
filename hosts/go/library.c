// Has cgo compile the C that comes with the built library.
#include "lib/petition_rt.c"
#include "lib/petition_try.c"
