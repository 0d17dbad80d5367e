# Pipe survey acceptance service

An HTTP service on Postgres, where contractors submit sewer camera surveys for the city to review.
