small { display: block; white-space: nowrap; }
