package own

import clock "time"

var wait = clock.Second
