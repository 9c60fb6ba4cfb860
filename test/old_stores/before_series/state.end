
1720943408 6806 13 2 4617
