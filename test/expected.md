# Examples of example.com/kv

## Open

6 calls in 4 packages.

### Style 1: 2 of 4 packages (50%)

Steps: Open → check error → defer DB.Close

From backup/backup.go:11:

```go
import "example.com/kv"

func example() error {
	var path string // placeholder

	db, err := kv.Open(path, nil)
	if err != nil {
		return err
	}
	defer db.Close()
	return nil
}
```

### Style 2: 1 of 4 packages (25%)

Steps: Open → return error

From importer/importer.go:7:

```go
import "example.com/kv"

func example() (*kv.DB, error) {
	return kv.Open("users", nil)
}
```

### Style 3: 1 of 4 packages (25%)

Steps: Options{} → set Timeout → Open → check error → defer DB.Close

From tool/main.go:15:

```go
import (
	"example.com/kv"
	"log"
	"os"
	"time"
)

func example() {
	options := kv.Options{ReadOnly: true}
	options.Timeout = 5 * time.Second
	db, err := kv.Open(os.Getenv("STORE"), &options)
	if err != nil {
		log.Fatal(err)
	}
	defer db.Close()
}
```

## DB.Close

3 calls in 3 packages.

### Style 1: 2 of 3 packages (67%)

Steps: Open → defer DB.Close

From backup/backup.go:15:

```go
import "example.com/kv"

func example() error {
	var path string // placeholder

	db, err := kv.Open(path, nil)
	if err != nil {
		return err
	}
	defer db.Close()
	return nil
}
```

### Style 2: 1 of 3 packages (33%)

Steps: Options{} → set Timeout → Open → defer DB.Close

From tool/main.go:19:

```go
import (
	"example.com/kv"
	"log"
	"os"
	"time"
)

func example() {
	options := kv.Options{ReadOnly: true}
	options.Timeout = 5 * time.Second
	db, err := kv.Open(os.Getenv("STORE"), &options)
	if err != nil {
		log.Fatal(err)
	}
	defer db.Close()
}
```
