// Package files has each kind of file that the go command leaves out. Only this one's call counts.
package files

import "example.com/awkward/lib"

func built() { lib.Files() }
