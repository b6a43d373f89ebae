module licexpr

go 1.22
