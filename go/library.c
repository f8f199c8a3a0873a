#include "lib/metrichistory_rt.c"
#include "lib/metrichistory_try.c"
