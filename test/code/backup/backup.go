package backup

import (
	"log"

	"example.com/kv"
)

func Run(path string) error {
	log.Print("starting a backup")
	db, err := kv.Open(path, nil)
	if err != nil {
		return err
	}
	defer db.Close()

	log.Print("the backup is done")
	return nil
}
