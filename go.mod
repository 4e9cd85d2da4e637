module usagepicker

go 1.23
