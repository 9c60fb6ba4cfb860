
3116377635 7071 14 2 4694
