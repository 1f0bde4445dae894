module relayout

go 1.22
