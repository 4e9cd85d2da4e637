//go:build ignore

package main

import "example.com/awkward/lib"

func built() { lib.Files() }
