// cgo only compiles the C files that are in the package's own folder.
#include "lib/licexpr_rt.c"
#include "lib/licexpr_try.c"
