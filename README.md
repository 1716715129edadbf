# Haul Tire Life Guarantees

An HTTP service on Postgres that keeps a mine's tire orders open until their guaranteed hours are delivered or credited.
