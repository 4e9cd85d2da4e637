// The go command ignores a file whose package has this name.
package documentation
