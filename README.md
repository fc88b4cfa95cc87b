# Splitting engineering requirements

An HTTP service on Postgres that keeps requirements, and splits and merges them along with their
test evidence.
