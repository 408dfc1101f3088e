
2370993362 8946 17 2 8001
