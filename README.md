# metrichistory
A history of one metric, of fixed size, for a Go daemon. It folds older readings into wider buckets,
and answers range queries at the finest resolution that's still available.
