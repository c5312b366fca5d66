module petition

go 1.22
