package files

import "example.com/awkward/lib"

func built() { lib.Files() }
