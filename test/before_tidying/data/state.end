
3839827164 13006 21 2 8184
