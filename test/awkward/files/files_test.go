package files_test

import "example.com/awkward/lib"

func built() { lib.Files() }
