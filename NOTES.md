# Notes

## Open questions
- **Which package is the library?** The spec gives only a folder. We take the package that most
  others there import, and `--library` overrides that. A library is one package.
- **Are tests real uses?** We say no, and don't read `_test.go` files.
- **Do a library's sibling packages vote?** We say yes, since one module may hold both a library and
  its callers. Only the library itself and vendored packages don't.

## Rules that must always hold
1. Every variable in an example is defined there, or is declared as a placeholder of the right type.
2. A calling package gets one vote per style, however often it repeats it.
3. Every example names the file and the line that it came from.
4. Every call is counted in exactly one style, and a style's example is one of its own calls.
5. I'm never shown an example that doesn't compile.
6. The code in my folder is only read. It's never changed or run.
