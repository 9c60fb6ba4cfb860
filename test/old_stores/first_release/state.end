
1408194009 6345 12 2 4283
