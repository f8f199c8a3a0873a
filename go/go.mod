module metrichistory

go 1.24
