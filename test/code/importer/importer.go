package importer

import "example.com/kv"

// This package repeats its style, and still has one vote.

func Users() (*kv.DB, error)    { return kv.Open("users", nil) }
func Orders() (*kv.DB, error)   { return kv.Open("orders", nil) }
func Products() (*kv.DB, error) { return kv.Open("products", nil) }
