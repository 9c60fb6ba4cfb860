
3238684310 8301 21 2 4581
