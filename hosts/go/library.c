#include "lib/placement_rt.c"
#include "lib/placement_try.c"
