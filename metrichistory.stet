// A history of one metric, of fixed size, that folds older readings into wider buckets.
