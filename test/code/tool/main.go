package main

import (
	"log"
	"os"
	"time"

	"example.com/kv"
)

func main() {
	options := kv.Options{ReadOnly: true}
	log.Print("looking up a key")
	options.Timeout = 5 * time.Second
	db, err := kv.Open(os.Getenv("STORE"), &options)
	if err != nil {
		log.Fatal(err)
	}
	defer db.Close()
}
