#include "lib/relayout_rt.c"
#include "lib/relayout_try.c"
