# Livestock contact tracing

An HTTP service on Postgres that follows cattle through properties, trucks and saleyards in time order, to decide which herds need a veterinary visit.
