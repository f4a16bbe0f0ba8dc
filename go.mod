module errtrack

go 1.23
