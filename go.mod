module usagepicker

go 1.24
