module example.com/importer

go 1.23

require example.com/kv v1.0.0
