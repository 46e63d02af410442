#include "lib/credit_rt.c"
#include "lib/credit_try.c"
