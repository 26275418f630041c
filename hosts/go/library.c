#include "lib/turnorder_rt.c"
#include "lib/turnorder_try.c"
