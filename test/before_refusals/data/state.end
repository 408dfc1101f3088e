
3677635093 16766 28 2 8184
