// Reads a route's query.
