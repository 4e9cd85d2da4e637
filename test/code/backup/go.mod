module example.com/backup

go 1.23

require example.com/kv v1.0.0
