# Borrowed Parts Trail

An HTTP service that follows parts borrowed from one safari vehicle to get another moving.
